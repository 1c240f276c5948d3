// The steps from a lane's best fit to what `forecast_all` claims.
part of bakery

spec fn keeps_rules(
  histories: [List<Day>],
  product: Int,
  candidates: [Settings],
  answer: Outcome,
  ahead: DaysAhead,
) -> Bool {
  opaque

  require 0 <= product < histories.size

  history = histories[product]
  model.explains(history, candidates, answer, ahead)
    and (answer is not :too_short(_) or history.count(day => day is not :closed) < 14)
    and if can_trust_search(histories, product, candidates) {
      model.has_best_settings(history, candidates, answer, ahead)
    }
}

proof fn fit_keeps_rules(
  histories: [List<Day>],
  products: [Size],
  batch: Batch,
  lane: Int,
  candidates: [Settings],
  gains: [Gains],
  fit: search.Fit,
  answer: Outcome,
  ahead: DaysAhead,
  target: Target,
) {
  spec all = Lanes { histories, products, days: batch.days }

  require 0 <= lane < products.size,
    all.is_valid(),
    all.are_in(batch),
    fit.candidate < candidates.size
  require identical(gains, candidates.map(smoothing.gains))

  spec history = histories[products[lane]]

  require if assumption.floors_hold(histories, products[lane], candidates) {
    assumption.has_true_floors(batch, lane, history, gains)
  }

  require fit.scored_days == sales.scored_among_first(history, history.size)
  require fit.scored_days < 7 or fit.is_best(batch, lane, gains, gains.size, target)
  require target.is_for(batch, lane, history, ahead)
  require flags.comes_from(history, fit, candidates, answer, ahead)

  claim keeps_rules(histories, products[lane], candidates, answer, ahead)

  if answer is :too_short(_) | :unseen_weekday | :stale(_) { return }
  prove every each in gains {
    identical(lanes.error_of(batch, lane, each), model.squared_error(history, each))
  } by {
    lanes.gives_the_model(all, batch, lane, each, ahead, target)
  }

  prove every at, settings in candidates {
    error = model.squared_error(history, smoothing.gains(settings))
    not (error < 0.0)
      and search.is_settled(
        error,
        search.floor_of(batch, gains, at)[lane],
        at,
        fit.squared_error,
        fit.candidate,
      )
  } by {
    model.error_is_not_negative(history, gains[at], history.size)
  }

  if not fit.squared_error.is_finite() { return }
  spec chosen = gains[fit.candidate]
  lanes.gives_the_model(all, batch, lane, chosen, ahead, target)
  model.seasons_start_when_open(history, chosen, history.size)
  model.forecast_is_finite(history, chosen, ahead)
  prove model.projection(history, chosen, ahead) is some(units) and identical(units, fit.units)
  prove if candidates.size <= 24 { assumption.has_true_floors(batch, lane, history, gains) }
  prove if assumption.has_true_floors(batch, lane, history, gains) {
    model.is_first_best(history, candidates, fit.candidate)
  }
}

proof fn rules_give_claims(
  histories: [List<Day>],
  candidates: [Settings],
  all: [Outcome],
  ahead: DaysAhead,
) {
  require not candidates.is_empty(), all.size == histories.size
  require every at in 0..histories.size { keeps_rules(histories, at, candidates, all[at], ahead) }
  claim every each in all {
    if each is :fitted(forecast) {
      forecast.units >= 0.0
        and forecast.units.is_finite()
        and forecast.typical_error >= 0.0
        and forecast.typical_error.is_finite()
    }
  }

  claim every at, history in histories {
    if all[at] is :fitted(forecast) {
      identical(all[at], plain.forecast(history, [forecast.settings], ahead))
    }
  }

  claim every at, history in histories {
    if can_trust_search(histories, at, candidates) {
      identical(all[at], plain.forecast(history, candidates, ahead))
    }
  }

  prove every at, each in all {
    if each is :fitted(forecast) {
      forecast.units >= 0.0
        and forecast.units.is_finite()
        and forecast.typical_error >= 0.0
        and forecast.typical_error.is_finite()
        and identical(each, plain.forecast(histories[at], [forecast.settings], ahead))
    }
  } by {
    if each is :fitted(forecast) {
      spec history = histories[at]
      model.gives_sound_numbers(history, candidates, each, ahead)
    }
  }
}

proof fn rules_give_limits(
  histories: [List<Day>],
  candidates: [Settings],
  all: [Outcome],
  ahead: DaysAhead,
) {
  require all.size == histories.size
  require every at in 0..histories.size { keeps_rules(histories, at, candidates, all[at], ahead) }
  claim every at, history in histories {
    if all[at] is :fitted(forecast) {
      any day in history {
        day is :sold(units) | :sold_out(units)
          and forecast.units <= 3.0 * F32(units)
          and forecast.typical_error <= 3.0 * F32(units)
      }
    }
  } by {
    if all[at] is :fitted(forecast) { model.stays_near_sales(history, candidates, forecast, ahead) }
  }

  claim every at, history in histories {
    is_long = sales.scored_among_first(history, history.size) >= 7
    is_seen = sales.was_open_before(history, sales.asked_day(history, ahead) % 7, history.size)
    is_recent = sales.was_open_lately(history, ahead)
    (all[at] is :unseen_weekday) == (is_long and not is_seen)
      and (all[at] is :stale(_)) == (is_long and is_seen and not is_recent)
  }
}
