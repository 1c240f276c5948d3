// The closed days before a history change nothing but the numbers of its weekdays.
part of layout

proof fn counts_match(lanes: Lanes, k: Int, day: Int) {
  require lanes.is_valid(), 0 <= k < lanes.products.size, 0 <= day <= lanes.days
  decreases day

  spec history = lanes.histories[lanes.products[k]]
  spec count = max(0, day - lanes.start(k))
  claim lanes.scored_before(k, day) == scored_among_first(history, count)
  claim every weekday in 0..7 {
    lanes.was_open(k, (weekday + lanes.start(k)) % 7, day)
      == was_open_before(history, weekday, count)
  }

  if day == 0 { return }
  counts_match(lanes, k, day - 1)
  if count > 0 {
    prove ((count - 1) % 7 + lanes.start(k)) % 7 == (day - 1) % 7
  }
}

pub proof fn counts_scored_days(lanes: Lanes, batch: Batch, k: Int) {
  require lanes.is_valid(), lanes.are_in(batch), 0 <= k < lanes.products.size

  spec history = lanes.histories[lanes.products[k]]
  claim batch.scored_days[k] == scored_among_first(history, history.size)

  counts_match(lanes, k, lanes.days)
}

pub proof fn peak_demand_matches(lanes: Lanes, k: Int, day: Int) {
  require lanes.is_valid(), 0 <= k < lanes.products.size, 0 <= day <= lanes.days
  decreases day

  spec history = lanes.histories[lanes.products[k]]
  claim identical(
    lanes.peak_demand_before(k, day),
    peak_demand_among_first(history, max(0, day - lanes.start(k))),
  )

  if day > 0 { peak_demand_matches(lanes, k, day - 1) }
}

proof fn units_are_plain(units: u32) {
  claim F32(units) >= 0.0 and not identical(F32(units), -0.0)

  if units == 0 { prove identical(F32(units), 0.0) } else { prove F32(units) >= 1.0 }
}

// An open day's demand isn't taken for a blank, and isn't -0.
pub proof fn demand_is_plain(lanes: Lanes, k: Int, day: Int) {
  require lanes.is_open(k, day)
  claim lanes.demand(k, day) >= 0.0 and not identical(lanes.demand(k, day), -0.0)

  if lanes.units(k, day) is some(units) { units_are_plain(units) }
}

pub proof fn first_season_is_plain(lanes: Lanes, k: Int, weekday: Int, day: Int) {
  decreases day
  claim not identical(lanes.first_season(k, weekday, day), -0.0)

  if day <= 0 { return }
  first_season_is_plain(lanes, k, weekday, day - 1)
  if lanes.is_open(k, day - 1) { demand_is_plain(lanes, k, day - 1) }
}

// A weekday only starts once.
pub proof fn early_start_stays(lanes: Lanes, k: Int, day: Int, end: Int) {
  require 0 <= day < end, lanes.is_early(k, day)
  decreases end
  claim lanes.was_open(k, day % 7, end)
  claim identical(lanes.first_season(k, day % 7, end), lanes.demand(k, day))

  if end > day + 1 { early_start_stays(lanes, k, day, end - 1) }
}

// Where a batch has one day of one lane.
pub proof fn finds_day(lanes: Lanes, batch: Batch, k: Int, day: Int) {
  require lanes.are_in(batch), 0 <= k < width, 0 <= day < lanes.days

  spec row = lanes.rows_before(day)
  spec start = lanes.late_starts_before(day)
  claim if lanes.has_row(day) {
    row < batch.demand.size
      and batch.weekdays[row] == day % 7
      and identical(
        batch.demand[row][k],
        if lanes.is_scored(k, day) { lanes.demand(k, day) } else { blank },
      )
  } else {
    not lanes.is_scored(k, day) and not lanes.has_late_start(day)
  }

  claim if lanes.has_late_start(day) {
    start < batch.late_starts.size
      and batch.late_starts[start].row == row
      and identical(
        batch.late_starts[start].demand[k],
        if lanes.is_late(k, day) { lanes.demand(k, day) } else { blank },
      )
  } else {
    not lanes.is_late(k, day)
  }
}
