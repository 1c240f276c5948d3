// Forecasts tomorrow's demand for each of a bakery's products, by Holt-Winters smoothing with a
// weekly season. Start with `forecast_all`.

pub module

// One panic would lose a whole shop's forecasts.
must not panic

import parallel
import ./batch { Batch, width }
import ./history as sales
import ./outcome as outcomes
import ./plain
import ./search
import ./smoothing

// One calendar day of a product's history: `:sold(units)` or `:closed`.
pub type Day = sales.Day

// The three smoothing weights, for `level`, `trend` and `season`.
pub type Settings = smoothing.Settings

// An F32 from 0 to 1. `Weight.of(x)` checks one that comes from outside.
pub type Weight = smoothing.Weight

// `:fitted(forecast)`, or why there isn't one: `:too_short(days)`, `:unseen_weekday` or
// `:unstable`.
pub type Outcome = outcomes.Outcome

// Tomorrow's `units`, their `typical_error` and the `settings` that gave them.
pub type Forecast = outcomes.Forecast

// The 300 settings that are chosen among unless the caller gives others.
pub const default_grid: List<Settings> = smoothing.default_grid

// Returns every combination of the weights, ordered by level, then by trend and then by season.
pub fn grid(levels: [Weight], trends: [Weight], seasons: [Weight]) -> List<Settings> {
  smoothing.grid(levels, trends, seasons)
}

// Returns an outcome for each history, in the same order. A history has an item for every calendar
// day, oldest first, and ends today. Each product gets the candidate whose forecasts of its past
// sales had the least squared error, and the first such candidate if several tie.
pub fn forecast_all(
  histories: [List<Day>],
  candidates: [Settings] = default_grid,
) -> List<Outcome> {
  require not candidates.is_empty()
  tested claim same as plain.forecast_all
  claim result.size == histories.size

  // Nobody is told to bake a negative amount, or one that isn't a number.
  claim every each in result {
    if each is :fitted(forecast) { forecast.units >= 0.0 and forecast.units.is_finite() }
  }

  // A history is flagged as too short exactly when it has fewer than seven days to be scored on.
  claim every at, history in histories {
    scored = sales.scored_among_first(history, history.size)
    if result[at] is :too_short(missing) {
      scored < 7 and missing == 7 - scored
    } else {
      scored >= 7
    }
  }

  // Fourteen open days are always enough, however they're spread.
  claim every at, history in histories {
    if history.count(day => day is :sold(_)) >= 14 { result[at] is not :too_short(_) }
  }

  // A forecast is only given for a weekday that the product has been on sale on.
  claim every at, history in histories {
    if result[at] is :fitted(_) {
      any day in 0..history.size { day % 7 == history.size % 7 and history[day] is :sold(_) }
    }
  }

  // A batch takes as long as its longest history, so those of like length go together. The longest
  // go first, so that the cores finish at about the same time.
  var order = List<Size>.filled_by(histories.size, product => product)
  order.sort_by_int(product => -histories[product].size)

  gains = candidates.map(smoothing.gains)
  batches = parallel.filled_by(order.size.ceil_div(width), at => {
    products = order[at * width..min(at * width + width, order.size)]
    batch_outcomes(histories, products, candidates, gains)
  })

  prove every at, batch in batches {
    every lane in 0..min(width, order.size - at * width) {
      keeps_rules(histories[order[at * width + lane]], batch[lane])
    }
  }

  var all = List<Outcome>.filled(histories.size, :unstable)
  for place, product in order {
    invariant every done in order[..place] { keeps_rules(histories[done], all[done]) }

    all[product] = batches[place / width][place % width]
  }

  all
}

// What forecast_all claims of each outcome.
spec fn keeps_rules(history: [Day], answer: Outcome) -> Bool {
  missing = max(0, 7 - sales.scored_among_first(history, history.size))
  match answer {
    :too_short(days) => days == missing and days > 0 and history.count(day => day is :sold(_)) < 14
    :fitted(forecast) => missing == 0
      and forecast.units >= 0.0
      and forecast.units.is_finite()
      and any day in 0..history.size { day % 7 == history.size % 7 and history[day] is :sold(_) }
    :unseen_weekday | :unstable => missing == 0
  }
}

// The outcomes are made while the batch's histories are still in this core's cache.
fn batch_outcomes(
  histories: [List<Day>],
  products: [Size],
  candidates: [Settings],
  gains: [smoothing.Gains],
) -> [Outcome; width] {
  require products.size <= width
  proved require every product in products { product < histories.size }
  proved require gains.size == candidates.size > 0
  claim every lane, product in products { keeps_rules(histories[product], result[lane]) }

  fits = search.best_fits(Batch(histories, products), gains)
  var all = [Outcome.unstable; width]
  for lane, product in products {
    all[lane] = outcome(histories[product], fits[lane], candidates)
  }

  all
}

fn outcome(history: [Day], fit: search.Fit, candidates: [Settings]) -> Outcome {
  proved require fit.candidate < candidates.size
  claim keeps_rules(history, result)

  missing = sales.missing_days(history)
  if missing > 0 { return :too_short(missing) }
  if not sales.was_open_on(history, history.size % sales.week) { return :unseen_weekday }
  if not (fit.squared_error.is_finite() and fit.tomorrow.is_finite()) { return :unstable }

  :fitted(Forecast {
    // A falling trend can carry the model below zero.
    units: if fit.tomorrow > 0.0 { fit.tomorrow } else { 0.0 },
    typical_error: (fit.squared_error / F32(fit.scored_days)).sqrt(),
    settings: candidates[fit.candidate],
  })
}
