// What a day counts as. That's its sales, unless it sold out, and then its demand is estimated.
//
// Throughout the package, a name with "demand" in it includes those estimates, and one with "sold"
// or "sales" doesn't. Settings are fitted to demand, but the limits go by what was really sold.
import ./history { Day, week }

// What a history's day counts as. There's nothing for one that's closed or outside the history.
pub spec fn counts_as(history: [Day], at: Int) -> u32? {
  opaque

  decreases at
  claim (result is not none) == (0 <= at < history.size and history[at] is not :closed)
  claim if history.get(at) is some(:sold(units)) { result == units }

  match try history.get(at) {
    :closed => none
    :sold(units) => units
    :sold_out(units) => {
      usual =
        middle(counts_as(history, at - 7), counts_as(history, at - 14), counts_as(history, at - 21))
      max(u32(min(Int(units) + Int(units).isqrt(), 4_294_967_295)), usual)
    }
  }
}

spec fn middle(first: u32?, second: u32?, third: u32?) -> u32 {
  match (first, second, third) {
    (some(a), some(b), some(c)) => u32(a + b + c - min(a, min(b, c)) - max(a, max(b, c)))
    (some(a), some(b), none) | (some(a), none, some(b)) | (none, some(a), some(b)) => min(a, b)
    else => first else second else third else 0
  }
}

// The most that any of the history's first days counts as, or 0 if they were all closed.
pub spec fn peak_demand_among_first(history: [Day], count: Int) -> F32 {
  require 0 <= count <= history.size
  decreases count
  claim result >= 0.0

  if count == 0 { return 0.0 }
  before = peak_demand_among_first(history, count - 1)
  units = counts_as(history, count - 1) else return before
  if F32(units) > before { F32(units) } else { before }
}

// Code holds what a day counts as in an Int, which vector instructions can read. This one stands
// for a day that's closed or before the history.
pub const closed = -1

pub spec fn counts_or_closed(history: [Day], at: Int) -> Int {
  if counts_as(history, at) is some(units) { Int(units) } else { closed }
}

// What a sold-out day counts as, given what the days 7, 14 and 21 days before it do.
pub inline fn estimate(units: u32, a: Int, b: Int, c: Int) -> Int {
  raised = min(Int(units) + Int(units).isqrt(), u32.max_value())

  // `closed` is below any amount, so if one day is closed, the middle is the lower of the others.
  between = max(min(a, b), min(max(a, b), c))
  usual = if between == closed { max(max(a, b), c) } else { between }
  max(raised, usual)
}

// What each of a history's days counts as.
pub fn of_days(history: [Day]) -> List<Int> {
  claim result.size == history.size
  claim every at, units in result { units == counts_or_closed(history, at) }

  var all = List<Int>.filled(history.size, closed)
  for at, day in history {
    match day {
      :sold(units) => all[at] = units
      :sold_out(units) => all[at] = estimate(
        units,
        all.get(at - week) else closed,
        all.get(at - 2 * week) else closed,
        all.get(at - 3 * week) else closed,
      )
      :closed => {}
    }
  }

  all
}
