// Turns a product's best fit into its forecast, or into the flag that withholds it.
part proofs/flags

import ./history as sales { Day }
import ./horizon { DaysAhead }
import ./model
import ./outcome { Forecast, Outcome }
import ./search { Fit }
import ./smoothing { Settings }

// A fit is wild if its units or its typical error is more than this many times the most really
// sold.
const wild_ratio: F32 = 3.0

// The flags are checked in the order that README.md lists them.
pub fn outcome_of(history: [Day], fit: Fit, candidates: [Settings], ahead: DaysAhead) -> Outcome {
  proved require fit.candidate < candidates.size
  claim comes_from(history, fit, candidates, result, ahead)

  missing = sales.missing_days(history)
  if missing > 0 { return :too_short(missing) }
  age = sales.weekday_age(history, ahead) else return :unseen_weekday
  if age > sales.max_age { return :stale(age) }
  if not (fit.squared_error.is_finite() and fit.units.is_finite()) { return :unstable }

  // A falling trend can carry the model below zero.
  units = if fit.units > 0.0 { fit.units } else { 0.0 }
  typical_error = (fit.squared_error / F32(fit.scored_days)).sqrt()
  if is_too_large(history, units) or is_too_large(history, typical_error) { return :unstable }

  :fitted(Forecast { units, typical_error, settings: candidates[fit.candidate] })
}

// Whether an amount is over the limit of every day's real sales. The last few usually settle it.
fn is_too_large(history: [Day], amount: F32) -> Bool {
  claim result == model.is_too_large(history, amount)

  for day in reverse history {
    if day is :sold(units) | :sold_out(units) and amount <= wild_ratio * F32(units) { return false }
  }

  amount > 0.0
}
