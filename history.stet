// A product's past sales, and whether there are enough of them to fit.

pub const week = 7

pub type Weekday = Int where 0 <= it < week

// The fewest days that settings may be judged on.
pub const min_scored_days = 7

// One calendar day of one product. A history is a list of these, oldest first and with no day left
// out, so that days which are seven apart are the same weekday.
pub type Day = sold(u32) | closed

// Whether the product was ever on sale on a weekday. Weekday 0 is that of the history's first day.
pub fn was_open_on(history: [Day], weekday: Weekday) -> Bool {
  claim result == any at in 0..history.size { at % 7 == weekday and history[at] is :sold(_) }

  for at in weekday..history.size by week {
    if history[at] is :sold(_) { return true }
  }

  false
}

// Counts the days that settings are judged on. Those are the open days, apart from each weekday's
// first, which only gives that weekday its starting value.
pub fn scored_days(history: [Day]) -> Size {
  var count = history.count(day => day is :sold(_))
  for weekday in 0..week {
    if was_open_on(history, weekday) { count -= 1 }
  }

  count
}
