// Turns a product's forecast into trays, with a margin from the misses that its settings made.
import ./demand { closed }
import ./history { Day, missing_days, most_sold_lately, scored_among_first, week }
import ./horizon { DaysAhead }
import ./model
import ./order { Count, Cover, Order, OrderOutcome, Product }
import ./outcome { Forecast, Outcome }
import ./smoothing { Gains, gains }

// A margin goes by this many of the latest misses at most.
const max_misses = 52

// A weekday with fewer misses than this goes by those of all weekdays.
const min_weekday_misses = 13

// The answer has to be the product's own, for the same days ahead. A flag is passed on as it is.
// allow(slow-guard): its `require` stops reading once a history is long enough.
pub fn order_outcome(product: Product, answer: Outcome, ahead: DaysAhead) -> OrderOutcome {
  // Every user's release would have to prove a `proved require` again, and with it most of what
  // `forecast_all` claims, which fails outside this package. `must not panic` proves this one here.
  require answer is not :fitted(_) or missing_days(product.history) == 0
  claim identical(model.carried_by(result), answer)
  claim if result is :ordered(order) { model.is_order_for(product, order, ahead) }

  match answer {
    :fitted(forecast) => :ordered(order_for(product, forecast, ahead))
    :too_short(days) => :too_short(days)
    :unseen_weekday => :unseen_weekday
    :stale(days) => :stale(days)
    :unstable => :unstable
  }
}

fn order_for(product: Product, forecast: Forecast, ahead: DaysAhead) -> Order {
  proved require scored_among_first(product.history, product.history.size) > 0
  claim identical(result.forecast, forecast) and model.is_order_for(product, result, ahead)

  proof model.scored_days_have_misses(
    product.history,
    gains(forecast.settings),
    product.history.size,
  )
  misses = recent_misses(product.history, gains(forecast.settings), ahead)
  wanted = forecast.units + margin(misses, product.cover)
  need = wanted.round().to_int_clamped(0, 2 * Int(most_sold_lately(product.history, ahead)))
  Order { forecast, need, trays: trays_for(product, need) }
}

// Runs the chosen settings once more, since the search only keeps the sum of their squared misses.
// To give the misses that were scored, it has to do the same float operations as `lanes.smooth`.
fn recent_misses(history: [Day], shares: Gains, ahead: DaysAhead) -> List<F32> {
  claim identical(result, model.recent_misses(history, shares, ahead))

  asked_weekday = ahead.asked_day(history.size) % week
  var level: F32 = 0.0, trend: F32 = 0.0, seasons: [F32?; week] = [none; week]
  var all = List<F32>(), same_weekday = List<F32>()
  for at, units in demand.of_days(history) {
    spec state = model.after(history, shares, at)

    invariant identical(level, state.level) and identical(trend, state.trend)
    invariant identical(seasons, state.seasons)
    invariant identical(all, model.misses(history, shares, at, none))
    invariant identical(same_weekday, model.misses(history, shares, at, asked_weekday))

    if units == closed { continue }
    (demand, weekday) = (F32(u32(units)), at % week)
    season = seasons[weekday] else {
      seasons[weekday] = demand - level
      continue
    }

    base = level + trend
    miss = (demand - season) - base
    level = base + shares.level * miss
    trend += shares.trend * miss
    seasons[weekday] = season + shares.season * miss
    all.push(miss)
    if weekday == asked_weekday { same_weekday.push(miss) }
  }

  pool = if same_weekday.size >= min_weekday_misses { same_weekday } else { all }
  pool.last_items(max_misses)
}

fn margin(misses: [F32], cover: Cover) -> F32 {
  proved require 1 <= misses.size <= max_misses
  claim identical(result, model.margin(misses, cover))

  rank = min((cover * (misses.size + 1)).ceil_div(100), misses.size)
  misses.sorted()[rank - 1]
}

fn trays_for(product: Product, need: Count) -> Count {
  enough = need.ceil_div(product.tray_size)
  min(enough, product.max_trays else enough)
}
