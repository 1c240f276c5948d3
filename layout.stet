// Where a batch has to keep each day of each history. It's for claims alone.
part proofs/layout

import ./batch { Batch, LateStart, Row, blank, width }
import ./demand { counts_as, peak_demand_among_first }
import ./history { Day, Weekday, scored_among_first, was_open_before, week }

// The histories that share a batch. They all end on the last of its days.
pub spec data Lanes { histories: List<List<Day>>, products: List<Size>, days: Int }

pub spec fn Lanes.is_valid(self) -> Bool {
  @days >= 0 and @products.size <= width and every product in @products {
    product < @histories.size and @histories[product].size <= @days
  }
}

// The day that lane k's history starts on.
pub spec fn Lanes.start(self, k: Int) -> Int {
  product = @products.get(k) else return @days
  history = @histories.get(product) else return @days
  @days - history.size
}

// What a lane's day counts as. A lane is closed on the days outside its history.
pub spec fn Lanes.units(self, k: Int, day: Int) -> u32? {
  product = try @products.get(k)
  history = try @histories.get(product)
  counts_as(history, day - @start(k))
}

// A lane's demand on a day, or blank if it's closed.
pub spec fn Lanes.demand(self, k: Int, day: Int) -> F32 {
  opaque
  if @units(k, day) is some(units) { F32(units) } else { blank }
}

pub spec fn Lanes.is_open(self, k: Int, day: Int) -> Bool {
  opaque
  @units(k, day) is not none
}

// Whether a lane was open on a weekday before a day.
pub spec fn Lanes.was_open(self, k: Int, weekday: Int, day: Int) -> Bool {
  decreases day

  day > 0
    and (@was_open(k, weekday, day - 1) or ((day - 1) % 7 == weekday and @is_open(k, day - 1)))
}

// An open day is one of three kinds: scored, an early start or a late start.
pub spec fn Lanes.is_scored(self, k: Int, day: Int) -> Bool {
  @is_open(k, day) and @was_open(k, day % 7, day)
}

pub spec fn Lanes.is_early(self, k: Int, day: Int) -> Bool {
  @is_open(k, day) and not @is_scored(k, day) and @scored_before(k, day) == 0
}

pub spec fn Lanes.is_late(self, k: Int, day: Int) -> Bool {
  @is_open(k, day) and not @is_scored(k, day) and @scored_before(k, day) > 0
}

pub spec fn Lanes.scored_before(self, k: Int, day: Int) -> Int {
  decreases day
  claim 0 <= result <= max(0, day)

  if day <= 0 { return 0 }
  @scored_before(k, day - 1) + if @is_scored(k, day - 1) { 1 } else { 0 }
}

pub spec fn Lanes.peak_demand_before(self, k: Int, day: Int) -> F32 {
  decreases day
  claim result >= 0.0

  if day <= 0 { return 0.0 }
  before = @peak_demand_before(k, day - 1)
  if @demand(k, day - 1) > before { @demand(k, day - 1) } else { before }
}

// The demand of a weekday's early start, if it had one before a day.
pub spec fn Lanes.first_season(self, k: Int, weekday: Int, day: Int) -> F32 {
  decreases day

  if day <= 0 { return 0.0 }
  if (day - 1) % 7 == weekday and @is_early(k, day - 1) { return @demand(k, day - 1) }
  @first_season(k, weekday, day - 1)
}

pub spec fn Lanes.has_late_start(self, day: Int) -> Bool {
  opaque
  any k in 0..width { @is_late(k, day) }
}

pub spec fn Lanes.has_row(self, day: Int) -> Bool {
  opaque
  any k in 0..width { @is_scored(k, day) or @is_late(k, day) }
}

pub spec fn Lanes.rows_before(self, day: Int) -> Int {
  decreases day
  claim 0 <= result <= max(0, day)

  if day <= 0 {
    0
  } else {
    @rows_before(day - 1) + if @has_row(day - 1) { 1 } else { 0 }
  }
}

pub spec fn Lanes.late_starts_before(self, day: Int) -> Int {
  decreases day
  claim 0 <= result <= max(0, day)

  if day <= 0 { return 0 }
  @late_starts_before(day - 1) + if @has_late_start(day - 1) { 1 } else { 0 }
}

pub spec fn Lanes.is_row(self, day: Int, row: Row) -> Bool {
  opaque
  every k in 0..width {
    identical(row[k], if @is_scored(k, day) { @demand(k, day) } else { blank })
  }
}

pub spec fn Lanes.is_late_row(self, day: Int, row: Row) -> Bool {
  opaque
  every k in 0..width {
    identical(row[k], if @is_late(k, day) { @demand(k, day) } else { blank })
  }
}

// Each of these says that one part of a batch is right for the days before `end`.
pub spec fn Lanes.are_rows(self, end: Int, demand: [Row], weekdays: [Weekday]) -> Bool {
  opaque
  every day in 0..end {
    if @has_row(day) {
      row = @rows_before(day)
      row < @rows_before(end)
        and row < demand.size
        and row < weekdays.size
        and weekdays[row] == day % 7
        and @is_row(day, demand[row])
    }
  }
}

pub spec fn Lanes.are_late_starts(self, end: Int, starts: [LateStart]) -> Bool {
  opaque
  starts.size == @late_starts_before(end) and every day in 0..end {
    if @has_late_start(day) {
      at = @late_starts_before(day)
      at < starts.size
        and starts[at].row == @rows_before(day)
        and @is_late_row(day, starts[at].demand)
    }
  }
}

pub spec fn Lanes.are_first_seasons(self, end: Int, seasons: [Row; week]) -> Bool {
  opaque
  every weekday in 0..week {
    every k in 0..width {
      identical(seasons[weekday][k], @first_season(k, weekday, end))
    }
  }
}

pub spec fn Lanes.are_in(self, batch: Batch) -> Bool {
  batch.days == @days
    and batch.demand.size == @rows_before(@days)
    and @are_rows(@days, batch.demand, batch.weekdays)
    and @are_late_starts(@days, batch.late_starts)
    and @are_first_seasons(@days, batch.first_seasons)
    and every k in 0..width { batch.scored_days[k] == @scored_before(k, @days) }
}
