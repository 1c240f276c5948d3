// The steps from `keeps_rules` to those of `forecast_all`'s claims that don't follow by themselves.
// There's a lemma for each subject.
part of bakery

spec fn all_keep_rules(
  histories: [List<Day>],
  candidates: [Settings],
  all: [Outcome],
  ahead: DaysAhead,
) -> Bool {
  all.size == histories.size
    and every at in 0..histories.size { keeps_rules(histories, at, candidates, all[at], ahead) }
}

proof fn numbers_are_sound(
  histories: [List<Day>],
  candidates: [Settings],
  all: [Outcome],
  ahead: DaysAhead,
) {
  require all_keep_rules(histories, candidates, all, ahead)
  claim every at, each in all {
    if each is :fitted(forecast) {
      forecast.units >= 0.0
        and forecast.units.is_finite()
        and forecast.typical_error >= 0.0
        and forecast.typical_error.is_finite()
    }
  } by {
    if each is :fitted(_) {
      model.gives_sound_numbers(histories[at], candidates, each, ahead)
    }
  }
}

proof fn numbers_stay_near_sales(
  histories: [List<Day>],
  candidates: [Settings],
  all: [Outcome],
  ahead: DaysAhead,
) {
  require all_keep_rules(histories, candidates, all, ahead)
  claim every at, history in histories {
    if all[at] is :fitted(forecast) {
      any day in history {
        day is :sold(units) | :sold_out(units)
          and forecast.units <= 3.0 * F32(units)
          and forecast.typical_error <= 3.0 * F32(units)
      }
    }
  } by {
    if all[at] is :fitted(forecast) { model.stays_near_sales(history, candidates, forecast, ahead) }
  }
}

proof fn flags_have_their_reasons(
  histories: [List<Day>],
  candidates: [Settings],
  all: [Outcome],
  ahead: DaysAhead,
) {
  require all_keep_rules(histories, candidates, all, ahead)
  claim every at, history in histories {
    is_long = sales.scored_among_first(history, history.size) >= 7
    is_seen = sales.was_open_before(history, sales.asked_day(history, ahead) % 7, history.size)
    is_recent = sales.was_open_lately(history, ahead)
    (all[at] is :unseen_weekday) == (is_long and not is_seen)
      and (all[at] is :stale(_)) == (is_long and is_seen and not is_recent)
  }
}

proof fn outcomes_match_plain(
  histories: [List<Day>],
  candidates: [Settings],
  all: [Outcome],
  ahead: DaysAhead,
) {
  require not candidates.is_empty(), all_keep_rules(histories, candidates, all, ahead)
  claim every at, history in histories {
    if all[at] is :fitted(forecast) {
      identical(all[at], plain.forecast(history, [forecast.settings], ahead))
    }
  }

  claim every at, history in histories {
    if can_trust_search(histories, at, candidates) {
      identical(all[at], plain.forecast(history, candidates, ahead))
    }
  }
}
