// Which day a call is about.

// 1 is tomorrow. Only `DaysAhead.new` can set the count, so one that's out of range can't cause a
// panic, and the calls that take it have no need to fail.
pub type DaysAhead { pub readonly count: Int } where 1 <= count <= 7

pub const tomorrow = DaysAhead { count: 1 }

// Holds the value that was refused.
pub data InvalidDaysAhead { count: Int }

InvalidDaysAhead is Shown {
  fn text(self) -> Text { "the days ahead must be from 1 to 7, not {@count}" }
}

pub fn DaysAhead.new(count: Int) -> DaysAhead fails InvalidDaysAhead {
  claim succeeds == (1 <= count <= 7)
  claim if succeeds { result.count == count }

  if not (1 <= count <= 7) { fail InvalidDaysAhead { count } }
  DaysAhead { count }
}

// The position that the day asked about would have, in a history of this many days.
pub fn DaysAhead.asked_day(self, days: Size) -> Int { days + @count - 1 }

// The old name of `asked_day`. Users can call it, so it's kept for their programs to still build.
pub fn DaysAhead.day_after(self, days: Size) -> Int { @asked_day(days) }
