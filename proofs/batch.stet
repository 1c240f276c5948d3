// The terms and the steps of the proof that a batch is laid out as layout.stet says.
part of batch

// Whether the block has a lane's days from `first` on, as far as `count`.
spec fn has_lane(block: [[Int; width]], lanes: Lanes, k: Int, first: Int, count: Int) -> Bool {
  require 0 <= k < width, count <= block.size

  every day in 0..count { block[day][k] == code(lanes, k, first + day) }
}

// The same, and the rest of the lane is left over from the block before.
spec fn is_read_to(block: Block, lanes: Lanes, k: Int, first: Int, count: Int) -> Bool {
  require 0 <= k < width

  every day in 0..block_days {
    block[day][k]
      == code(lanes, k, if day < count { first + day } else { first + day - block_days })
  }
}

spec fn keeps_others(block: Block, was: Block, lane: Int) -> Bool {
  every k in 0..width {
    every day in 0..block_days { k == lane or block[day][k] == was[day][k] }
  }
}

proof fn counts_next_day(block: Block, lanes: Lanes, k: Int, first: Int, day: Int) {
  require lanes.is_valid(), 0 <= k < lanes.products.size, 0 <= day < block_days
  require is_read_to(block, lanes, k, first, day), lanes.start(k) <= first + day < lanes.days

  spec history = lanes.histories[lanes.products[k]]
  spec at = first + day - lanes.start(k)
  claim count_day(block, k, day, history[at]) == code(lanes, k, first + day)
}

spec fn code(lanes: Lanes, k: Int, day: Int) -> Int {
  if lanes.units(k, day) is some(units) { Int(units) } else { closed }
}

spec fn is_day(units: [Int; width], lanes: Lanes, day: Int) -> Bool {
  opaque
  every k in 0..width { units[k] == code(lanes, k, day) }
}

// A row that still has all of a day's demand, and the mask of its open lanes.
spec fn is_whole_row(row: Row, open: u16, lanes: Lanes, day: Int) -> Bool {
  opaque
  every k in 0..width {
    identical(row[k], lanes.demand(k, day)) and has_bit(open, k) == lanes.is_open(k, day)
  }
}

spec fn are_open_masks(was_open: [u16; week], lanes: Lanes, day: Int) -> Bool {
  opaque
  every weekday in 0..week {
    every k in 0..width {
      has_bit(was_open[weekday], k) == lanes.was_open(k, weekday, day)
    }
  }
}

spec fn is_scored_mask(was_scored: u16, lanes: Lanes, day: Int) -> Bool {
  opaque
  every k in 0..width { has_bit(was_scored, k) == (lanes.scored_before(k, day) > 0) }
}

// All but the counts of scored days and the peak demands is right for the days before this one.
spec fn Batch.is_done_to(self, lanes: Lanes, day: Int, progress: Progress) -> Bool {
  0 <= day <= lanes.days
    and @demand.size == lanes.days
    and @weekdays.size == lanes.days
    and @days == lanes.days
    and progress.rows == lanes.rows_before(day)
    and progress.weekday == day % 7
    and (every start in @late_starts { start.row < progress.rows })
    and are_open_masks(progress.was_open, lanes, day)
    and is_scored_mask(progress.was_scored, lanes, day)
    and lanes.are_rows(day, @demand, @weekdays)
    and lanes.are_late_starts(day, @late_starts)
    and lanes.are_first_seasons(day, @first_seasons)
}

spec fn are_counts(counts: [Int; width], lanes: Lanes, day: Int) -> Bool {
  every k in 0..width { counts[k] == lanes.scored_before(k, day) }
}

// The counts, with a day's open lanes added before it's known which of them are scored.
spec fn are_counts_with_open(counts: [Int; width], lanes: Lanes, day: Int) -> Bool {
  every k in 0..width {
    counts[k] == lanes.scored_before(k, day) + Int(lanes.is_open(k, day))
  }
}

spec fn are_peak_demands(peak: Row, lanes: Lanes, day: Int) -> Bool {
  opaque
  every k in 0..width { peak[k] == lanes.peak_demand_before(k, day) }
}

// Writing beyond the finished rows leaves them right.
proof fn rows_stay(
  lanes: Lanes,
  day: Int,
  was: [Row],
  were: [Weekday],
  demand: [Row],
  weekdays: [Weekday],
) {
  require lanes.are_rows(day, was, were), demand.size == weekdays.size, was.size == were.size
  require lanes.rows_before(day) <= demand.size <= was.size
  require every row in 0..lanes.rows_before(day) {
    identical(demand[row], was[row]) and weekdays[row] == were[row]
  }

  claim lanes.are_rows(day, demand, weekdays)
}

proof fn one_more_row(lanes: Lanes, day: Int, demand: [Row], weekdays: [Weekday]) {
  require 0 <= day < demand.size,
    demand.size == weekdays.size,
    lanes.are_rows(day, demand, weekdays)
  require weekdays[lanes.rows_before(day)] == day % 7
  require lanes.is_row(day, demand[lanes.rows_before(day)])
  claim lanes.are_rows(day + 1, demand, weekdays)
}

proof fn one_more_late_start(lanes: Lanes, day: Int, starts: [LateStart], start: LateStart) {
  require day >= 0, lanes.are_late_starts(day, starts), lanes.has_late_start(day)
  require start.row == lanes.rows_before(day), lanes.is_late_row(day, start.demand)
  claim lanes.are_late_starts(day + 1, starts + [start])
}

// What a day's masks mean.
proof fn day_masks(
  lanes: Lanes,
  day: Int,
  row: Row,
  open: u16,
  was_open: [u16; week],
  was_scored: u16,
) {
  require day >= 0, is_whole_row(row, open, lanes, day)
  require are_open_masks(was_open, lanes, day), is_scored_mask(was_scored, lanes, day)

  spec scored = open & was_open[day % 7]
  spec late = open & ~scored & was_scored
  claim every k in 0..width { has_bit(scored, k) == lanes.is_scored(k, day) }
  claim every k in 0..width { has_bit(late, k) == lanes.is_late(k, day) }
  claim every k in 0..width {
    has_bit(open & ~scored, k) == (lanes.is_open(k, day) and not lanes.is_scored(k, day))
  }

  claim (late != 0) == lanes.has_late_start(day)
  claim (scored | late != 0) == lanes.has_row(day)
  claim is_scored_mask(was_scored | scored, lanes, day + 1)
}

proof fn next_open_masks(
  lanes: Lanes,
  day: Int,
  row: Row,
  open: u16,
  was: [u16; week],
  now: [u16; week],
) {
  require day >= 0, is_whole_row(row, open, lanes, day), are_open_masks(was, lanes, day)
  require every weekday in 0..week {
    now[weekday] == if weekday == day % 7 { was[weekday] | open } else { was[weekday] }
  }

  claim are_open_masks(now, lanes, day + 1)
}

// On a usual day, each open lane is scored.
proof fn usual_day(
  lanes: Lanes,
  day: Int,
  row: Row,
  open: u16,
  was_open: [u16; week],
  was_scored: u16,
) {
  require day >= 0, is_whole_row(row, open, lanes, day), open & ~was_open[day % 7] == 0
  require are_open_masks(was_open, lanes, day), is_scored_mask(was_scored, lanes, day)
  claim every k in 0..width { lanes.is_scored(k, day) == lanes.is_open(k, day) }
  claim every k in 0..width {
    lanes.scored_before(k, day + 1) == lanes.scored_before(k, day) + Int(lanes.is_open(k, day))
  }

  claim not lanes.has_late_start(day)
  claim lanes.rows_before(day + 1) == lanes.rows_before(day) + Int(open != 0)
  claim lanes.is_row(day, row)
  claim is_scored_mask(was_scored | open, lanes, day + 1)
  claim are_open_masks(was_open, lanes, day + 1)
}

proof fn early_starts(lanes: Lanes, day: Int, was: [Row; week], now: [Row; week]) {
  require day >= 0, lanes.are_first_seasons(day, was)
  require every weekday in 0..week {
    every k in 0..width {
      is_new = weekday == day % 7 and lanes.is_early(k, day)
      identical(now[weekday][k], if is_new { lanes.demand(k, day) } else { was[weekday][k] })
    }
  }

  claim lanes.are_first_seasons(day + 1, now)
}

proof fn reads_day(units: [Int; width], lanes: Lanes, day: Int) {
  require is_day(units, lanes, day)
  claim every k in 0..width {
    demand = if units[k] == closed { blank } else { F32(u32.wrap(units[k])) }
    identical(demand, lanes.demand(k, day)) and (demand != blank) == lanes.is_open(k, day)
  }
}
