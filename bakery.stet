// Forecasts the demand for each of a bakery's products, tomorrow or up to a week ahead, by
// Holt-Winters smoothing with a weekly season. Start with `forecast_all`, or with `order_all` for
// how many trays to bake.

pub module

// One panic would lose a whole shop's forecasts.
must not panic

part proofs/bakery

import parallel
import ./assumption { can_trust_search }
import ./batch { width }
import ./forecasts { batch_outcomes, keeps_rules }
import ./history as sales
import ./horizon
import ./model
import ./order as orders
import ./outcome as outcomes
import ./plain
import ./smoothing
import ./trays

// One calendar day of a product's history: `:sold(units)`, `:sold_out(units)` or `:closed`. A day
// that sold out counts as an estimate of its demand, which README.md explains.
pub type Day = sales.Day

// The three smoothing weights, for `level`, `trend` and `season`.
pub type Settings = smoothing.Settings

// An F32 from 0 to 1. `Weight.of(x)` checks one that comes from outside.
pub type Weight = smoothing.Weight

// Which day a call is about, where 1 is tomorrow. `DaysAhead(count)` fails unless it's from 1 to 7.
pub type DaysAhead = horizon.DaysAhead

// Holds the `count` that was refused.
pub type InvalidDaysAhead = horizon.InvalidDaysAhead

// `:fitted(forecast)`, or why there isn't one: `:too_short(days)`, `:unseen_weekday`,
// `:stale(days)` or `:unstable`.
pub type Outcome = outcomes.Outcome

// The day's `units`, their `typical_error` and the `settings` that gave them.
pub type Forecast = outcomes.Forecast

// What an order is made from. `Product(history, cover, tray_size, max_trays)` fails unless the
// cover is from 1 to 99, the tray holds at least 1 unit and `max_trays`, if it's given, is at
// least 0.
pub type Product = orders.Product

// Which of a product's numbers was refused: `:cover(n)`, `:tray_size(n)` or `:max_trays(n)`.
pub type InvalidProduct = orders.InvalidProduct

// `:ordered(order)`, or one of an Outcome's flags.
pub type OrderOutcome = orders.OrderOutcome

// A product's `forecast`, the units that it will `need` and the `trays` to bake.
pub type Order = orders.Order

// The ranges of those numbers: 1 to 99, 1 up and 0 up.
pub type Cover = orders.Cover
pub type TraySize = orders.TraySize
pub type Count = orders.Count

// The 300 settings that are chosen among unless the caller gives others.
pub const default_grid: List<Settings> = smoothing.default_grid

// Returns every combination of the weights, ordered by level, then by trend and then by season.
pub fn grid(levels: [Weight], trends: [Weight], seasons: [Weight]) -> List<Settings> {
  smoothing.grid(levels, trends, seasons)
}

// Returns an outcome for each history, in the same order. A history has an item for every calendar
// day, oldest first, and ends today. Each product gets the candidate whose forecasts of its past
// sales, one day ahead, had the least squared error, and the first such candidate if several tie.
// The forecast is for tomorrow, or for the day that `ahead` gives, as in `ahead: DaysAhead(2)`.
pub fn forecast_all(
  histories: [List<Day>],
  candidates: [Settings] = default_grid,
  ahead: DaysAhead = horizon.tomorrow,
) -> List<Outcome> {
  require not candidates.is_empty()
  tested claim same as plain.forecast_all
  claim terminates
  claim result.size == histories.size

  // Nobody is told to bake a negative amount, or one that isn't a number.
  claim every each in result {
    if each is :fitted(forecast) { forecast.units >= 0.0 and forecast.units.is_finite() }
  }

  // The same goes for the typical error.
  claim every each in result {
    if each is :fitted(forecast) {
      forecast.typical_error >= 0.0 and forecast.typical_error.is_finite()
    }
  }

  // Whatever the settings, neither is more than three times what was really sold in a day.
  claim every at, history in histories {
    if result[at] is :fitted(forecast) {
      any day in history {
        day is :sold(units) | :sold_out(units)
          and forecast.units <= 3.0 * F32(units)
          and forecast.typical_error <= 3.0 * F32(units)
      }
    }
  }

  // A history is flagged as too short exactly when it has fewer than seven days to be scored on.
  claim every at, history in histories {
    scored = sales.scored_among_first(history, history.size)
    if result[at] is :too_short(missing) {
      scored < 7 and missing == 7 - scored
    } else {
      scored >= 7
    }
  }

  // Fourteen open days are always enough, however they're spread.
  claim every at, history in histories {
    if history.count(day => day is not :closed) >= 14 { result[at] is not :too_short(_) }
  }

  // A forecast is only given for a day if the product was on sale on its weekday in the 91 days
  // before it.
  claim every at, history in histories {
    if result[at] is :fitted(_) {
      asked = history.size - 1 + ahead.count
      any day in max(0, asked - 91)..history.size {
        day % 7 == asked % 7 and history[day] is not :closed
      }
    }
  }

  // The other flags are only given for their reasons too.
  claim every at, history in histories {
    is_long = sales.scored_among_first(history, history.size) >= 7
    is_seen = sales.was_open_before(history, sales.asked_day(history, ahead) % 7, history.size)
    is_recent = sales.was_open_lately(history, ahead)
    (result[at] is :unseen_weekday) == (is_long and not is_seen)
      and (result[at] is :stale(_)) == (is_long and is_seen and not is_recent)
  }

  // A product that has none of those flags is unstable if every setting overflows, and otherwise
  // only if one gives a wild fit. The last claim says that it's the best fit.
  claim every at, history in histories {
    is_long = sales.scored_among_first(history, history.size) >= 7
    can_fit = is_long and sales.was_open_lately(history, ahead)
    overflows = model.overflows(history, candidates)
    if result[at] is :unstable {
      can_fit
        and (overflows or any settings in candidates { model.is_wild(history, settings, ahead) })
    } else {
      not (can_fit and overflows)
    }
  }

  // A stale product is told just how long before that day it was last on sale on its weekday.
  claim every at, history in histories {
    if result[at] is :stale(days) { days >= 98 and sales.was_last_open(history, days, ahead) }
  }

  // A forecast's settings are from the list, and its units and typical error are the plain
  // version's for those settings, to the last bit.
  claim every at, history in histories {
    if result[at] is :fitted(forecast) {
      (any settings in candidates { identical(settings, forecast.settings) })
        and identical(result[at], plain.forecast(history, [forecast.settings], ahead))
    }
  }

  // With up to 24 settings, or if its floors hold, no settings fit a product better than its own, a
  // tie goes to the first, it's that fit which is judged wild or not, and its outcome is just what
  // the plain version gives it alone.
  claim every at, history in histories {
    if can_trust_search(histories, at, candidates) {
      model.has_best_settings(history, candidates, result[at], ahead)
        and identical(result[at], plain.forecast(history, candidates, ahead))
    }
  }

  // A batch takes as long as its longest history, so those of like length go together. The longest
  // go first, so that the cores finish at about the same time.
  var longest_first = List<Size>.filled_by(histories.size, product => product)
  longest_first.sort_by_int(product => -histories[product].size)

  gains = candidates.map(smoothing.gains)
  batches = parallel.filled_by(longest_first.size.ceil_div(width), at => {
    products = longest_first[at * width..min(at * width + width, longest_first.size)]
    batch_outcomes(histories, products, candidates, gains, ahead)
  })

  prove every at, batch in batches {
    every lane in 0..min(width, longest_first.size - at * width) {
      keeps_rules(histories, longest_first[at * width + lane], candidates, batch[lane], ahead)
    }
  }

  var all = List<Outcome>.filled(histories.size, :unstable)
  for place, product in longest_first {
    invariant every done in longest_first[..place] {
      keeps_rules(histories, done, candidates, all[done], ahead)
    }

    all[product] = batches[place / width][place % width]
  }

  // Every product is somewhere in `longest_first`, so none keeps the placeholder.
  prove all_keep_rules(histories, candidates, all, ahead)
  proof numbers_are_sound(histories, candidates, all, ahead)
  proof numbers_stay_near_sales(histories, candidates, all, ahead)
  proof flags_have_their_reasons(histories, candidates, all, ahead)
  proof outcomes_match_plain(histories, candidates, all, ahead)
  all
}

// Returns an order or a flag for each product, in the same order. The need is the forecast plus a
// margin, which is the one of its recent misses that would have given the product its cover. It's
// at most twice the largest real sales in the 91 days before the day asked about.
// The orders are for tomorrow unless `ahead` says otherwise, but the misses are always those of
// forecasting one day ahead, so further out they may give less cover.
pub fn order_all(
  products: [Product],
  candidates: [Settings] = default_grid,
  ahead: DaysAhead = horizon.tomorrow,
) -> List<OrderOutcome> {
  require not candidates.is_empty()
  tested claim same as plain.order_all
  claim terminates
  claim result.size == products.size

  // Each answer has just the forecast or the flag that `forecast_all` gives.
  spec histories = products.map(product => product.history)
  claim every at, answer in result {
    identical(model.carried_by(answer), forecast_all(histories, candidates, ahead)[at])
  }

  // Nobody is told to bake more trays than they can, or one that the need doesn't call for. Short
  // of their limit, the trays hold the whole need.
  claim every at, product in products {
    if result[at] is :ordered(order) {
      (if product.max_trays is some(limit) { order.trays <= limit })
        and (order.trays - 1) * product.tray_size < order.need
        and (order.need <= order.trays * product.tray_size or product.max_trays == order.trays)
    }
  }

  // A need is never more than twice what was really sold in a day, in the 91 days before the day
  // asked about. So nothing is baked of a product that nobody bought in that time.
  claim every at, product in products {
    if result[at] is :ordered(order) {
      asked = product.history.size - 1 + ahead.count
      any day in max(0, asked - 91)..product.history.size {
        product.history[day] is :sold(units) | :sold_out(units)
          and order.need <= 2 * Int(units)
          and (units > 0 or order.trays == 0)
      }
    }
  }

  // The need and the trays are those that the plain version gives for that forecast.
  claim every at, product in products {
    if result[at] is :ordered(order) {
      model.is_order_for(product, order, ahead)
        and identical(order, plain.order_for(product, order.forecast, ahead))
    }
  }

  // So with up to 24 settings, or if its floors hold, a product's whole answer is what the plain
  // version gives it alone.
  claim every at, product in products {
    if can_trust_search(histories, at, candidates) {
      identical(result[at], plain.order(product, candidates, ahead))
    }
  }

  answers = forecast_all(parallel.map(products, product => copy product.history), candidates, ahead)
  parallel.filled_by(products.size, at => trays.order_outcome(products[at], answers[at], ahead))
}
