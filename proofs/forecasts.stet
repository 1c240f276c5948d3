// The steps from a lane's best fit to an outcome that keeps the rules.
part of forecasts

// All that's known of one product's outcome. `forecast_all`'s claims follow from it.
pub spec fn keeps_rules(
  histories: [List<Day>],
  product: Int,
  candidates: [Settings],
  answer: Outcome,
  ahead: DaysAhead,
) -> Bool {
  opaque

  require 0 <= product < histories.size

  history = histories[product]
  model.explains(history, candidates, answer, ahead)
    and (answer is not :too_short(_) or history.count(day => day is not :closed) < 14)
    and if can_trust_search(histories, product, candidates) {
      model.has_best_settings(history, candidates, answer, ahead)
    }
}

proof fn fit_keeps_rules(
  histories: [List<Day>],
  products: [Size],
  batch: Batch,
  lane: Int,
  candidates: [Settings],
  gains: [Gains],
  fit: search.Fit,
  answer: Outcome,
  ahead: DaysAhead,
  target: Target,
) {
  spec all = Lanes { histories, products, days: batch.days }

  require 0 <= lane < products.size,
    all.is_valid(),
    all.are_in(batch),
    fit.candidate < candidates.size
  require identical(gains, candidates.map(smoothing.gains))

  spec history = histories[products[lane]]

  require if floors_hold(histories, products[lane], candidates) {
    has_true_floors(batch, lane, history, gains)
  }

  require fit.scored_days == sales.scored_among_first(history, history.size)
  require fit.scored_days < 7 or fit.is_best(batch, lane, gains, gains.size, target)
  require target.is_for(batch, lane, history, ahead)
  require flags.comes_from(history, fit, candidates, answer, ahead)

  claim keeps_rules(histories, products[lane], candidates, answer, ahead)

  if answer is :too_short(_) | :unseen_weekday | :stale(_) { return }
  prove every each in gains {
    identical(lanes.error_of(batch, lane, each), model.squared_error(history, each))
  } by {
    lanes.gives_the_model(all, batch, lane, each, ahead, target)
  }

  prove every at, settings in candidates {
    error = model.squared_error(history, smoothing.gains(settings))
    not (error < 0.0)
      and search.is_settled(
        error,
        search.floor_of(batch, gains, at)[lane],
        at,
        fit.squared_error,
        fit.candidate,
      )
  } by {
    model.error_is_not_negative(history, gains[at], history.size)
  }

  if not fit.squared_error.is_finite() { return }
  spec chosen = gains[fit.candidate]
  lanes.gives_the_model(all, batch, lane, chosen, ahead, target)
  model.seasons_start_when_open(history, chosen, history.size)
  model.forecast_is_finite(history, chosen, ahead)
  prove model.projection(history, chosen, ahead) is some(units) and identical(units, fit.units)
  prove if candidates.size <= 24 { has_true_floors(batch, lane, history, gains) }
  prove if has_true_floors(batch, lane, history, gains) {
    model.is_first_best(history, candidates, fit.candidate)
  }
}
