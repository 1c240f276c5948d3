// The proof that a lane of a batch goes through the same states as the model of its history.
part of lanes

// The model, on the batch's days and weekdays.
spec fn state(lanes: Lanes, k: Int, gains: Gains, day: Int) -> State {
  opaque

  decreases day

  if day <= 0 {
    return State { level: 0.0, trend: 0.0, seasons: [none; 7], squared_error: 0.0 }
  }

  before = state(lanes, k, gains, day - 1)
  if not lanes.is_open(k, day - 1) { return before }
  model.step(before, (day - 1) % 7, lanes.demand(k, day - 1), gains)
}

// A lane has its early starts from the first, before the model has come to them.
spec fn Lane.agrees(self, other: State, batch: Batch, k: Int) -> Bool {
  opaque

  require 0 <= k < width

  identical(@level, other.level)
    and identical(@trend, other.trend)
    and identical(@squared_error, other.squared_error)
    and every weekday in 0..week {
      identical(@seasons[weekday], other.seasons[weekday] else batch.first_seasons[weekday][k])
    }
}

// A closed lane adds 0 to each estimate, which would change a -0 to a 0.
spec fn Lane.has_no_minus_zero(self) -> Bool {
  not identical(@level, -0.0)
    and not identical(@trend, -0.0)
    and not identical(@squared_error, -0.0)
    and every season in @seasons { not identical(season, -0.0) }
}

proof fn sum_is_not_minus_zero(a: F32, b: F32) {
  require not identical(a, -0.0)
  claim not identical(a + b, -0.0) and not identical(a - b, -0.0)
}

proof fn adds_nothing(estimate: F32, gain: F32) {
  require not identical(estimate, -0.0), 0.0 <= gain <= 1.0
  claim identical(estimate + gain * 0.0, estimate)
}

proof fn closed_row_changes_nothing(each: Lane, weekday: Weekday, gains: Gains) {
  require each.has_no_minus_zero(), gains.are_shares()
  claim identical(each.after_row(weekday, blank, gains), each)

  adds_nothing(each.level, gains.level)
  adds_nothing(each.trend, gains.trend)
  adds_nothing(each.seasons[weekday], gains.season)
  adds_nothing(each.squared_error, 0.0)
}

proof fn state_so_far(lanes: Lanes, k: Int, gains: Gains, day: Int) {
  decreases day

  spec now = state(lanes, k, gains, day)
  claim every weekday in 0..7 {
    (now.seasons[weekday] is not none) == lanes.was_open(k, weekday, day)
  }

  claim if lanes.scored_before(k, day) == 0 { identical(now.level, 0.0) }

  if day > 0 { state_so_far(lanes, k, gains, day - 1) }
}

// One day of a lane, whichever kind it is. A row that's skipped would have changed nothing.
proof fn one_day(each: Lane, lanes: Lanes, batch: Batch, k: Int, gains: Gains, day: Int) {
  require 0 <= k < width, 0 <= day < lanes.days, gains.are_shares(), lanes.are_in(batch)
  require each.has_no_minus_zero(), each.agrees(state(lanes, k, gains, day), batch, k)

  spec demand = lanes.demand(k, day)
  spec next = if lanes.is_scored(k, day) {
    each.after_row(day % 7, demand, gains)
  } else if lanes.is_late(k, day) {
    each.after_late_start(day % 7, demand)
  } else {
    each
  }

  claim next.agrees(state(lanes, k, gains, day + 1), batch, k)
  claim next.has_no_minus_zero()

  spec before = state(lanes, k, gains, day)
  state_so_far(lanes, k, gains, day)
  if not lanes.is_open(k, day) { return }
  layout.demand_is_plain(lanes, k, day)
  if lanes.is_late(k, day) { sum_is_not_minus_zero(demand, each.level) }
  if lanes.is_early(k, day) {
    layout.early_start_stays(lanes, k, day, lanes.days)
    prove identical(demand - before.level, demand)
  }
}

proof fn follows(lanes: Lanes, batch: Batch, k: Int, gains: Gains, day: Int) {
  require 0 <= k < width, 0 <= day <= lanes.days, gains.are_shares(), lanes.are_in(batch)

  spec starts = lanes.late_starts_before(day)
  spec rows = lanes.rows_before(day)

  require starts <= batch.late_starts.size, rows <= batch.demand.size
  decreases day

  claim starts == 0 or batch.late_starts[starts - 1].row < rows
  claim lane(batch, k, gains, starts, rows).has_no_minus_zero()
  claim lane(batch, k, gains, starts, rows).agrees(state(lanes, k, gains, day), batch, k)

  if day == 0 {
    prove every weekday in 0..7 { not identical(batch.first_seasons[weekday][k], -0.0) } by {
      layout.first_season_is_plain(lanes, k, weekday, lanes.days)
    }

    return
  }

  follows(lanes, batch, k, gains, day - 1)
  spec today = day - 1
  spec row = lanes.rows_before(today)
  spec before = lane(batch, k, gains, lanes.late_starts_before(today), row)
  one_day(before, lanes, batch, k, gains, today)
  layout.finds_day(lanes, batch, k, today)
  if not lanes.has_row(today) { return }

  spec started = lane(batch, k, gains, starts, row)
  if not lanes.is_scored(k, today) { closed_row_changes_nothing(started, today % 7, gains) }
}

spec fn is_shifted(now: State, own: State, by_days: Int) -> Bool {
  require by_days >= 0

  identical(now.level, own.level)
    and identical(now.trend, own.trend)
    and identical(now.squared_error, own.squared_error)
    and every weekday in 0..7 {
      identical(now.seasons[(weekday + by_days) % 7], own.seasons[weekday])
    }
}

// The closed days before a history only change the numbers of its weekdays.
proof fn ignores_padding(lanes: Lanes, k: Int, gains: Gains, day: Int) {
  require lanes.is_valid(), 0 <= k < lanes.products.size, 0 <= day <= lanes.days
  decreases day

  spec history = lanes.histories[lanes.products[k]]
  spec count = max(0, day - lanes.start(k))
  claim is_shifted(state(lanes, k, gains, day), model.after(history, gains, count), lanes.start(k))

  if day == 0 { return }
  ignores_padding(lanes, k, gains, day - 1)
}

// A lane ends with its own history's error and forecast, whatever the other lanes hold.
pub proof fn gives_the_model(
  lanes: Lanes,
  batch: Batch,
  k: Int,
  gains: Gains,
  ahead: DaysAhead,
  target: Target,
) {
  require lanes.is_valid(), lanes.are_in(batch), 0 <= k < lanes.products.size, gains.are_shares()

  spec history = lanes.histories[lanes.products[k]]

  require target.is_for(batch, k, history, ahead)

  claim identical(error_of(batch, k, gains), model.squared_error(history, gains))
  claim if model.projection(history, gains, ahead) is some(units) {
    identical(units_of(batch, k, gains, target), units)
  }

  follows(lanes, batch, k, gains, lanes.days)
  ignores_padding(lanes, k, gains, lanes.days)
}
