// A product's past sales, and whether they're enough to fit and recent enough to go by.
import ./horizon { DaysAhead }

pub const week = 7

pub type Weekday = Int where 0 <= it < week

// The fewest days that settings may be judged on.
pub const min_scored_days = 7

// Sales are out of date once they're more than this many days before the day asked about.
pub const max_age = 91

// One calendar day of one product. A history is a list of these, oldest first and with no day left
// out, so that days which are seven apart are the same weekday. On a day that's `sold_out`, that
// many were sold and then there were none left.
pub type Day = sold(u32) | sold_out(u32) | closed

// The position that the day asked about would have in the history. It's the claims' own version of
// `DaysAhead.asked_day`, so that a slip in that one can't change them too.
pub spec fn asked_day(history: [Day], ahead: DaysAhead) -> Int { history.size - 1 + ahead.count }

// How many days before the day asked about the product was last on sale on that weekday, if it ever
// was.
pub fn weekday_age(history: [Day], ahead: DaysAhead) -> Size? {
  claim (result is not none)
    == was_open_before(history, asked_day(history, ahead) % 7, history.size)
  claim if result is some(days) {
    was_last_open(history, days, ahead) and (days <= 91) == was_open_lately(history, ahead)
  }

  asked = ahead.asked_day(history.size)
  for days in week..=asked by week {
    if history[asked - days] is not :closed { return days }
  }

  none
}

// The product was on sale this many days before the day asked about, on the same weekday, and not
// on that weekday since.
pub spec fn was_last_open(history: [Day], days: Int, ahead: DaysAhead) -> Bool {
  asked = asked_day(history, ahead)
  last = asked - days
  0 < days <= asked
    and days % 7 == 0
    and history[last] is not :closed
    and every at in last + 1..history.size { at % 7 != asked % 7 or history[at] is :closed }
}

// Whether the product was on sale on the weekday asked about, in the 91 days before that day.
pub spec fn was_open_lately(history: [Day], ahead: DaysAhead) -> Bool {
  asked = asked_day(history, ahead)
  any at in max(0, asked - 91)..history.size { at % 7 == asked % 7 and history[at] is not :closed }
}

// Whether the product was on sale on a weekday in the history's first days. Weekday 0 is that of
// its first day.
pub spec fn was_open_before(history: [Day], weekday: Int, count: Int) -> Bool {
  require 0 <= count <= history.size

  any at in 0..count { at % 7 == weekday and history[at] is not :closed }
}

// The steps of trend to the day that's `count` days ahead: one for itself, and one for each day in
// between if the product was on sale exactly seven days before that one.
pub spec fn steps_to(history: [Day], count: Int) -> Int {
  decreases count
  claim 1 <= result <= max(1, count)

  if count <= 1 { return 1 }
  day_before = history.size - 1 + (count - 1)
  was_on_sale = history.get(day_before - 7) is some(:sold(_) | :sold_out(_))
  steps_to(history, count - 1) + Int(was_on_sale)
}

// How many steps the trend takes to the day asked about. It's learned for each open day, and the
// coming week is taken to have the same open days as the last.
pub fn trend_steps(history: [Day], ahead: DaysAhead) -> Size {
  claim result == steps_to(history, ahead.count)

  var steps: Size = 1
  for day in history.size..ahead.asked_day(history.size) {
    if day >= week and history[day - week] is not :closed { steps += 1 }
  }

  steps
}

// The most really sold on any of the history's first days, rounded to F32, or 0 if they were all
// closed.
pub spec fn rounded_most_sold(history: [Day], count: Int) -> F32 {
  require 0 <= count <= history.size
  decreases count
  claim result >= 0.0
  claim every at in 0..count {
    if history[at] is :sold(units) | :sold_out(units) { F32(units) <= result }
  }

  claim result == 0.0 or any at in 0..count {
    history[at] is :sold(units) | :sold_out(units) and F32(units) == result
  }

  if count == 0 { return 0.0 }
  before = rounded_most_sold(history, count - 1)
  if history[count - 1] is :sold(units) | :sold_out(units) and F32(units) > before {
    F32(units)
  } else {
    before
  }
}

// The most really sold on any of the days in first..end, without F32's rounding.
pub spec fn exact_most_sold(history: [Day], first: Int, end: Int) -> u32 {
  require 0 <= first <= end <= history.size
  decreases end
  claim result == 0 or any at in first..end {
    history[at] is :sold(units) | :sold_out(units) and units == result
  }

  if end == first { return 0 }
  before = exact_most_sold(history, first, end - 1)
  if history[end - 1] is :sold(units) | :sold_out(units) { max(before, units) } else { before }
}

// The most really sold on any of the `max_age` days before the day asked about.
pub fn most_sold_lately(history: [Day], ahead: DaysAhead) -> u32 {
  claim result == exact_most_sold(history, max(0, asked_day(history, ahead) - 91), history.size)

  first = max(0, ahead.asked_day(history.size) - max_age)
  var most: u32 = 0
  for at in first..history.size {
    if history[at] is :sold(units) | :sold_out(units) { most = max(most, units) }
  }

  most
}

// Settings are judged on the open days, apart from each weekday's first, which only gives that
// weekday its starting value.
pub spec fn scored_among_first(history: [Day], count: Int) -> Int {
  require 0 <= count <= history.size
  decreases count
  claim 0 <= result <= count

  if count == 0 { return 0 }
  last = count - 1
  is_repeat = any at in 0..last { at % 7 == last % 7 and history[at] is not :closed }
  scored_among_first(history, last) + if history[last] is not :closed and is_repeat { 1 } else { 0 }
}

// How many more days have to be scored before there are enough. It stops reading once there are.
pub fn missing_days(history: [Day]) -> Size {
  claim result == max(0, 7 - scored_among_first(history, history.size))

  // Only one day of each weekday goes unscored.
  claim result <= max(0, 14 - history.count(day => day is not :closed))

  var count: Size = 0, was_open = [false; week]
  for at, day in history {
    invariant every weekday in 0..7 {
      was_open[weekday]
        == any earlier in 0..at { earlier % 7 == weekday and history[earlier] is not :closed }
    }

    invariant count + was_open.count(is_open => is_open)
      == history[..at].count(each => each is not :closed)

    if day is :closed { continue }
    if was_open[at % week] { count += 1 } else { was_open[at % week] = true }
    if count == min_scored_days { return 0 }
  }

  min_scored_days - count
}
