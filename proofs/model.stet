// What holds of the model for any history.
part of model

pub proof fn seasons_start_when_open(history: [Day], shares: Gains, count: Int) {
  require 0 <= count <= history.size
  decreases count
  claim every weekday in 0..7 {
    (after(history, shares, count).seasons[weekday] is not none)
      == was_open_before(history, weekday, count)
  }

  if count > 0 { seasons_start_when_open(history, shares, count - 1) }
}

pub proof fn error_is_not_negative(history: [Day], shares: Gains, count: Int) {
  require 0 <= count <= history.size
  decreases count
  claim not (after(history, shares, count).squared_error < 0.0)

  if count > 0 { error_is_not_negative(history, shares, count - 1) }
}

// While the error is finite, no miss is above 1e20. An estimate can't then pass its limit here,
// since what's added to it is lost in its rounding.
spec fn is_bounded(state: State) -> Bool {
  state.trend.abs() <= 1e28 and state.level.abs() <= 1e36 and every season in state.seasons {
    if season is some(value) { value.abs() <= 1e36 }
  }
}

proof fn step_stays_bounded(state: State, weekday: Int, units: u32, shares: Gains) {
  require 0 <= weekday < 7, shares.are_shares()
  require if state.squared_error.is_finite() { is_bounded(state) }

  spec next = step(state, weekday, F32(units), shares)
  claim if next.squared_error.is_finite() { is_bounded(next) }
}

proof fn stays_bounded(history: [Day], shares: Gains, count: Int) {
  require 0 <= count <= history.size, shares.are_shares()
  decreases count

  spec state = after(history, shares, count)
  claim if state.squared_error.is_finite() { is_bounded(state) }

  if count == 0 { return }
  stays_bounded(history, shares, count - 1)
  if counts_as(history, count - 1) is some(units) {
    step_stays_bounded(after(history, shares, count - 1), (count - 1) % 7, units, shares)
  }
}

// A forecast can't overflow unless the error has.
pub proof fn forecast_is_finite(history: [Day], shares: Gains, ahead: DaysAhead) {
  require shares.are_shares(), squared_error(history, shares).is_finite()
  claim if projection(history, shares, ahead) is some(units) { units.is_finite() }

  stays_bounded(history, shares, history.size)
}

pub proof fn gives_sound_numbers(
  history: [Day],
  candidates: [Settings],
  answer: Outcome,
  ahead: DaysAhead,
) {
  require explains(history, candidates, answer, ahead)
  claim if answer is :fitted(forecast) {
    forecast.units >= 0.0
      and forecast.units.is_finite()
      and forecast.typical_error >= 0.0
      and forecast.typical_error.is_finite()
  }

  if answer is :fitted(forecast) {
    forecast_is_finite(history, gains(forecast.settings), ahead)
    error_is_not_negative(history, gains(forecast.settings), history.size)
  }
}

pub proof fn stays_near_sales(
  history: [Day],
  candidates: [Settings],
  forecast: Forecast,
  ahead: DaysAhead,
) {
  require explains(history, candidates, :fitted(forecast), ahead)
  claim any day in history {
    day is :sold(units) | :sold_out(units)
      and forecast.units <= 3.0 * F32(units)
      and forecast.typical_error <= 3.0 * F32(units)
  }

  spec most = rounded_most_sold(history, history.size)
  gives_sound_numbers(history, candidates, :fitted(forecast), ahead)

  prove every day in history {
    if day is :sold(units) | :sold_out(units) and F32(units) == most {
      3.0 * F32(units) == 3.0 * most
    }
  }
}

pub proof fn has_one_answer(
  history: [Day],
  candidates: [Settings],
  a: Outcome,
  b: Outcome,
  ahead: DaysAhead,
) {
  require explains(history, candidates, a, ahead), has_best_settings(history, candidates, a, ahead)
  require explains(history, candidates, b, ahead), has_best_settings(history, candidates, b, ahead)
  claim identical(a, b)
}

pub proof fn scored_days_have_misses(history: [Day], shares: Gains, count: Int) {
  require 0 <= count <= history.size
  decreases count
  claim misses(history, shares, count, none).size == scored_among_first(history, count)

  if count == 0 { return }
  scored_days_have_misses(history, shares, count - 1)
  seasons_start_when_open(history, shares, count - 1)
}
