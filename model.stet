// What the right answer is, for claims to use. None of this is built. The plain version and the
// fast one are each proved against it, so neither proof has to mention the other.
part proofs/model

import ./demand { counts_as }
import ./history {
  Day, asked_day, exact_most_sold, rounded_most_sold, scored_among_first, steps_to, was_last_open,
  was_open_before, was_open_lately,
}
import ./horizon { DaysAhead }
import ./order { Order, OrderOutcome, Product }
import ./outcome { Forecast, Outcome }
import ./smoothing { Gains, Settings, gains }

// A weekday has no season until its first open day.
pub spec data State { level: F32, trend: F32, seasons: [F32?; 7], squared_error: F32 }

pub spec fn step(state: State, weekday: Int, demand: F32, shares: Gains) -> State {
  require 0 <= weekday < 7

  var next = state
  season = state.seasons[weekday] else {
    next.seasons[weekday] = demand - state.level
    return next
  }

  base = state.level + state.trend
  miss = (demand - season) - base
  next.level = base + shares.level * miss
  next.trend = state.trend + shares.trend * miss
  next.seasons[weekday] = season + shares.season * miss
  next.squared_error = state.squared_error + miss * miss
  next
}

// The state after a history's first days.
pub spec fn after(history: [Day], shares: Gains, count: Int) -> State {
  require 0 <= count <= history.size
  decreases count

  if count == 0 {
    return State { level: 0.0, trend: 0.0, seasons: [none; 7], squared_error: 0.0 }
  }

  before = after(history, shares, count - 1)
  units = counts_as(history, count - 1) else return before
  step(before, (count - 1) % 7, F32(units), shares)
}

pub spec fn squared_error(history: [Day], shares: Gains) -> F32 {
  after(history, shares, history.size).squared_error
}

// The forecast, before it's raised to 0. There's none for a weekday that has no season.
pub spec fn projection(history: [Day], shares: Gains, ahead: DaysAhead) -> F32? {
  end = after(history, shares, history.size)
  season = end.seasons[asked_day(history, ahead) % 7] else return none
  (end.level + F32(steps_to(history, ahead.count)) * end.trend) + season
}

pub spec fn overflows(history: [Day], candidates: [Settings]) -> Bool {
  every settings in candidates { not squared_error(history, gains(settings)).is_finite() }
}

// Whether an amount is more than three times the most really sold on any day.
pub spec fn is_too_large(history: [Day], amount: F32) -> Bool {
  amount > 3.0 * rounded_most_sold(history, history.size)
}

// The settings don't overflow, but their forecast or their typical error is too large.
pub spec fn is_wild(history: [Day], settings: Settings, ahead: DaysAhead) -> Bool {
  error = squared_error(history, gains(settings))
  units = projection(history, gains(settings), ahead) else return false
  typical_error = (error / F32(scored_among_first(history, history.size))).sqrt()
  error.is_finite() and (is_too_large(history, units) or is_too_large(history, typical_error))
}

// A flag is given for its own reason alone, and a forecast is the model's for some settings in the
// list. This leaves open which settings.
pub spec fn explains(
  history: [Day],
  candidates: [Settings],
  answer: Outcome,
  ahead: DaysAhead,
) -> Bool {
  scored = scored_among_first(history, history.size)
  is_seen = was_open_before(history, asked_day(history, ahead) % 7, history.size)
  match answer {
    :too_short(days) => scored < 7 and days == 7 - scored
    :unseen_weekday => scored >= 7 and not is_seen
    :stale(days) => scored >= 7 and was_last_open(history, days, ahead) and days > 91
    :unstable => scored >= 7
      and was_open_lately(history, ahead)
      and (overflows(history, candidates)
        or any each in candidates { is_wild(history, each, ahead) })
    :fitted(forecast) => {
      error = squared_error(history, gains(forecast.settings))
      scored >= 7
        and was_open_lately(history, ahead)
        and (any settings in candidates { identical(settings, forecast.settings) })
        and error.is_finite()
        and not is_wild(history, forecast.settings, ahead)
        and identical(forecast.typical_error, (error / F32(scored)).sqrt())
        and projection(history, gains(forecast.settings), ahead) is some(units)
        and identical(forecast.units, if units > 0.0 { units } else { 0.0 })
    }
  }
}

// No candidate has less error than the chosen one, and none before it has as little.
pub spec fn is_first_best(history: [Day], candidates: [Settings], chosen: Int) -> Bool {
  require 0 <= chosen < candidates.size

  least = squared_error(history, gains(candidates[chosen]))
  every at, settings in candidates {
    error = squared_error(history, gains(settings))
    if at < chosen { not (error <= least) } else { not (error < least) }
  }
}

// A forecast is the best fit's, and it's only the best fit whose wildness is flagged.
pub spec fn has_best_settings(
  history: [Day],
  candidates: [Settings],
  answer: Outcome,
  ahead: DaysAhead,
) -> Bool {
  match answer {
    :fitted(forecast) => any at, settings in candidates {
      identical(settings, forecast.settings) and is_first_best(history, candidates, at)
    }
    :unstable => overflows(history, candidates) or any at, settings in candidates {
      is_wild(history, settings, ahead) and is_first_best(history, candidates, at)
    }
    else => true
  }
}

// The misses on the scored ones of a history's first days, oldest first, and on just one weekday if
// it's given.
pub spec fn misses(history: [Day], shares: Gains, count: Int, only: Int?) -> [F32] {
  require 0 <= count <= history.size
  decreases count
  claim result.size <= count

  if count == 0 { return [] }
  last = count - 1
  (earlier, before) = (misses(history, shares, last, only), after(history, shares, last))
  if only is some(weekday) and last % 7 != weekday { return earlier }
  units = counts_as(history, last) else return earlier
  season = before.seasons[last % 7] else return earlier
  earlier + [(F32(units) - season) - (before.level + before.trend)]
}

// The misses that a margin is chosen among.
pub spec fn recent_misses(history: [Day], shares: Gains, ahead: DaysAhead) -> [F32] {
  opaque

  claim result.size <= 52

  own = misses(history, shares, history.size, asked_day(history, ahead) % 7)
  pool = if own.size >= 13 { own } else { misses(history, shares, history.size, none) }
  pool[max(0, pool.size - 52)..]
}

pub spec fn margin(taken: [F32], cover: Int) -> F32 {
  opaque

  require 1 <= taken.size <= 52, 1 <= cover <= 99

  taken.sorted()[min((cover * (taken.size + 1)).ceil_div(100), taken.size) - 1]
}

// Twice the most really sold in a day, in the 91 days before the day asked about.
pub spec fn need_limit(history: [Day], ahead: DaysAhead) -> Int {
  2 * Int(exact_most_sold(history, max(0, asked_day(history, ahead) - 91), history.size))
}

// The order's need and trays are the right ones for its forecast.
pub spec fn is_order_for(product: Product, answer: Order, ahead: DaysAhead) -> Bool {
  taken = recent_misses(product.history, gains(answer.forecast.settings), ahead)
  if taken.size == 0 { return false }
  wanted = answer.forecast.units + margin(taken, product.cover)
  enough = answer.need.ceil_div(product.tray_size)
  answer.need == wanted.round().to_int_clamped(0, need_limit(product.history, ahead))
    and answer.trays == min(enough, product.max_trays else enough)
}

// The forecast or the flag in an answer.
pub spec fn carried_by(answer: OrderOutcome) -> Outcome {
  match answer {
    :ordered(each) => :fitted(each.forecast)
    :too_short(days) => :too_short(days)
    :unseen_weekday => :unseen_weekday
    :stale(days) => :stale(days)
    :unstable => :unstable
  }
}
