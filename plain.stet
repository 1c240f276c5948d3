// The plain version, which defines the answers: one product, one setting and one day at a time.
// Only tests and the benchmark run it. It shares no functions with the code that it checks.
//
// The floors rest on these equations, so a change to them has to be carried into FLOORS.md,
// as well as model.stet.
import ./demand { counts_as }
import ./history {
  Day, Weekday, asked_day, exact_most_sold, rounded_most_sold, scored_among_first, steps_to,
  was_last_open, was_open_before,
}
import ./horizon { DaysAhead }
import ./model as right
import ./order as orders { Order, OrderOutcome, Product }
import ./outcome { Forecast, Outcome }
import ./smoothing { Settings, gains }

// Additive Holt-Winters, partway through a history. A day's forecast is level + trend + season.
// The level starts at 0, and each weekday's season starts at whatever explains its first demand.
type Model {
  level: F32 = 0.0,
  trend: F32 = 0.0,
  season: [F32?; 7] = [none; 7],
  squared_error: F32 = 0.0,
  scored_days: Int = 0,
}

spec fn Model.state(self) -> right.State {
  right.State { level: @level, trend: @trend, seasons: @season, squared_error: @squared_error }
}

fn Model.observe(edit self, weekday: Weekday, demand: F32, settings: Settings) {
  proved require @scored_days < 1 << 56
  claim identical(@state(), right.step((old self).state(), weekday, demand, gains(settings)))

  season = @season[weekday] else {
    @season[weekday] = demand - @level
    return
  }

  base = @level + @trend
  miss = (demand - season) - base
  @level = base + settings.level * miss
  @trend += (settings.level * settings.trend) * miss
  @season[weekday] = season + ((1.0 - settings.level) * settings.season) * miss
  @squared_error += miss * miss
  @scored_days += 1
}

spec fn are_demands(amounts: [u32?], history: [Day]) -> Bool {
  amounts.size == history.size and every at, amount in amounts { amount == counts_as(history, at) }
}

// What each day counts as, or none if it's closed.
pub fn demands(history: [Day]) -> List<u32?> {
  claim are_demands(result, history)

  var amounts = List<u32?>()
  for at, day in history {
    invariant amounts.size == at
    invariant every done, amount in amounts { amount == counts_as(history, done) }

    amounts.push(match day {
      :sold(units) => units
      :sold_out(units) => max(units.saturating_add(units.isqrt()), usual_after(amounts))
      :closed => none
    })
  }

  amounts
}

// The middle one of the amounts that are 7, 14 and 21 days before the next.
fn usual_after(amounts: [u32?]) -> u32 {
  var earlier = List<u32>()
  for days in [7, 14, 21] {
    if days <= amounts.size and amounts[amounts.size - days] is some(units) { earlier.push(units) }
  }

  match earlier {
    [a, b, c] => a.clamp(min(b, c), max(b, c))
    [a, b] => min(a, b)
    [a] => a
    else => 0
  }
}

fn smooth(amounts: [u32?], settings: Settings, history: ProofOnly<[Day]>) -> Model {
  proved require are_demands(amounts, history)
  claim identical(result.state(), right.after(history, gains(settings), history.size))
  claim result.scored_days == scored_among_first(history, history.size)

  var model = Model {}
  for at, amount in amounts {
    invariant identical(model.state(), right.after(history, gains(settings), at))
    invariant model.scored_days == scored_among_first(history, at)

    proof right.seasons_start_when_open(history, gains(settings), at)
    if amount is some(units) { model.observe(at % 7, F32(units), settings) }
  }

  model
}

// What the settings are judged by, which the tests hold the floors against.
pub fn squared_error(history: [Day], settings: Settings) -> F32 {
  claim identical(result, right.squared_error(history, gains(settings)))

  smooth(demands(history), settings, proof_only(history)).squared_error
}

pub fn forecast(history: [Day], candidates: [Settings], ahead: DaysAhead) -> Outcome {
  require not candidates.is_empty()
  claim right.explains(history, candidates, result, ahead)
  claim right.has_best_settings(history, candidates, result, ahead)

  amounts = demands(history)
  var settings = candidates[0], best = smooth(amounts, settings, proof_only(history))
  spec var chosen = 0
  for done, candidate in candidates[1..] {
    invariant 0 <= chosen <= done and identical(settings, candidates[chosen])
    invariant identical(best.state(), right.after(history, gains(settings), history.size))
    invariant best.scored_days == scored_among_first(history, history.size)
    invariant every at in 0..done + 1 {
      error = right.squared_error(history, gains(candidates[at]))
      error.is_nan()
        or if at < chosen { error > best.squared_error } else { error >= best.squared_error }
    }

    model = smooth(amounts, candidate, proof_only(history))
    if is_better(model.squared_error, best.squared_error) {
      (settings, best) = (candidate, model)
      spec chosen = done + 1
    }
  }

  proof right.seasons_start_when_open(history, gains(settings), history.size)
  proof right.error_is_not_negative(history, gains(settings), history.size)
  prove right.is_first_best(history, candidates, chosen)
  prove if best.squared_error.is_finite() {
    if right.projection(history, gains(settings), ahead) is some(units) { units.is_finite() }
  } by {
    right.forecast_is_finite(history, gains(settings), ahead)
  }

  if best.scored_days < 7 { return :too_short(7 - best.scored_days) }
  asked = history.size - 1 + ahead.count
  season = best.season[asked % 7] else return :unseen_weekday
  age = asked - last_open_on_weekday(history, ahead)
  if age > 91 { return :stale(age) }
  projected = (best.level + F32(trend_steps(history, ahead)) * best.trend) + season
  if not (best.squared_error.is_finite() and projected.is_finite()) { return :unstable }

  units = if projected > 0.0 { projected } else { 0.0 }
  typical_error = (best.squared_error / F32(best.scored_days)).sqrt()
  limit = 3.0 * rounded_most_ever_sold(history)
  if units > limit or typical_error > limit { return :unstable }

  :fitted(Forecast { units, typical_error, settings })
}

// One for the day asked about, and one for each day in between that was open a week earlier.
fn trend_steps(history: [Day], ahead: DaysAhead) -> Int {
  claim result == steps_to(history, ahead.count)

  var steps = 1
  for between in 1..ahead.count {
    if history.get(history.size - 1 + between - 7) is some(day) and day != :closed { steps += 1 }
  }

  steps
}

fn rounded_most_ever_sold(history: [Day]) -> F32 {
  claim identical(result, rounded_most_sold(history, history.size))

  var most: F32 = 0.0
  for day in history {
    if day is :sold(units) | :sold_out(units) and F32(units) > most { most = F32(units) }
  }

  most
}

// The position of the last open day that's on the weekday asked about.
fn last_open_on_weekday(history: [Day], ahead: DaysAhead) -> Size {
  proved require was_open_before(history, asked_day(history, ahead) % 7, history.size)
  claim was_last_open(history, asked_day(history, ahead) - result, ahead)

  weekday = (history.size - 1 + ahead.count) % 7
  var last: Size = 0
  for at, day in history {
    invariant if was_open_before(history, weekday, at) {
      last < at and last % 7 == weekday and history[last] is not :closed
    }

    if at % 7 == weekday and day is not :closed { last = at }
  }

  last
}

// A tie isn't better, so the earlier settings keep their place.
fn is_better(error: F32, than: F32) -> Bool { error < than or than.is_nan() }

pub fn forecast_all(
  histories: [List<Day>],
  candidates: [Settings],
  ahead: DaysAhead,
) -> List<Outcome> {
  require not candidates.is_empty()

  histories.map(history => forecast(history, candidates, ahead))
}

// The misses that a margin is chosen among, oldest first.
fn recent_misses(history: [Day], settings: Settings, ahead: DaysAhead) -> List<F32> {
  claim identical(result, right.recent_misses(history, gains(settings), ahead))

  weekday = (history.size - 1 + ahead.count) % 7
  var model = Model {}, all = List<F32>(), same_weekday = List<F32>()
  for at, amount in demands(history) {
    invariant identical(model.state(), right.after(history, gains(settings), at))
    invariant model.scored_days <= at
    invariant identical(all, right.misses(history, gains(settings), at, none))
    invariant identical(same_weekday, right.misses(history, gains(settings), at, weekday))

    units = amount else continue
    if model.season[at % 7] is some(season) {
      miss = (F32(units) - season) - (model.level + model.trend)
      all.push(miss)
      if at % 7 == weekday { same_weekday.push(miss) }
    }

    model.observe(at % 7, F32(units), settings)
  }

  if same_weekday.size >= 13 { same_weekday.last_items(52) } else { all.last_items(52) }
}

fn need_limit(history: [Day], ahead: DaysAhead) -> Int {
  claim result == right.need_limit(history, ahead)

  asked = history.size - 1 + ahead.count
  var most: u32 = 0
  for at, day in history {
    invariant most == exact_most_sold(history, min(at, max(0, asked - 91)), at)

    if asked - at <= 91 and day is :sold(units) | :sold_out(units) and units > most { most = units }
  }

  2 * Int(most)
}

// The order for a product that has this forecast.
pub fn order_for(product: Product, fit: Forecast, ahead: DaysAhead) -> Order {
  proved require scored_among_first(product.history, product.history.size) > 0
  claim identical(result.forecast, fit) and right.is_order_for(product, result, ahead)

  proof right.scored_days_have_misses(product.history, gains(fit.settings), product.history.size)
  misses = recent_misses(product.history, fit.settings, ahead).sorted()
  rank = min((product.cover * (misses.size + 1) + 99) / 100, misses.size)
  wanted = (fit.units + misses[rank - 1]).round()
  need = wanted.to_int_clamped(0, need_limit(product.history, ahead))

  var trays = need / product.tray_size
  if need % product.tray_size > 0 { trays += 1 }
  if product.max_trays is some(limit) and trays > limit { trays = limit }
  Order { forecast: fit, need, trays }
}

pub fn order(product: Product, candidates: [Settings], ahead: DaysAhead) -> OrderOutcome {
  require not candidates.is_empty()

  match forecast(product.history, candidates, ahead) {
    :fitted(fit) => :ordered(order_for(product, fit, ahead))
    :too_short(days) => :too_short(days)
    :unseen_weekday => :unseen_weekday
    :stale(days) => :stale(days)
    :unstable => :unstable
  }
}

pub fn order_all(
  products: [Product],
  candidates: [Settings],
  ahead: DaysAhead,
) -> List<OrderOutcome> {
  require not candidates.is_empty()

  products.map(product => order(product, candidates, ahead))
}
