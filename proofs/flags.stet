// What `outcome_of` makes of a fit, for the proofs that go on from there.
part of flags

pub spec fn comes_from(
  history: [Day],
  fit: Fit,
  candidates: [Settings],
  answer: Outcome,
  ahead: DaysAhead,
) -> Bool {
  require fit.candidate < candidates.size

  scored = sales.scored_among_first(history, history.size)
  is_seen = sales.was_open_before(history, sales.asked_day(history, ahead) % 7, history.size)
  typical_error = (fit.squared_error / F32(fit.scored_days)).sqrt()
  is_stable = fit.squared_error.is_finite()
    and fit.units.is_finite()
    and not model.is_too_large(history, fit.units)
    and not model.is_too_large(history, typical_error)
  match answer {
    :too_short(days) =>
      scored < 7 and days == 7 - scored and history.count(day => day is not :closed) < 14
    :unseen_weekday => scored >= 7 and not is_seen
    :stale(days) => scored >= 7 and sales.was_last_open(history, days, ahead) and days > 91
    :unstable => scored >= 7 and sales.was_open_lately(history, ahead) and not is_stable
    :fitted(forecast) => scored >= 7
      and sales.was_open_lately(history, ahead)
      and is_stable
      and identical(forecast.units, if fit.units > 0.0 { fit.units } else { 0.0 })
      and identical(forecast.typical_error, typical_error)
      and identical(forecast.settings, candidates[fit.candidate])
  }
}
