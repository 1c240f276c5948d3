import ./batch { Batch }
import ./samples { days }

expect missing_days([]) == 7
expect missing_days(days("x x x x x x x x x")) == 7
expect missing_days(days("1 2 3 4 5 6 7")) == 7
expect missing_days(days("1 2 3 4 5 6 7  0 0")) == 5
expect missing_days(days("1 2 3 4 5 6 7  1 2 3 4 5 6 7  1")) == 0

test "a weekday's first open day isn't scored, however late it comes" {
  expect missing_days(days("x 2 3 4 5 6 7  1 2")) == 6
  expect missing_days(days("x 2 3 4 5 6 7  1 2 x x x x x  1")) == 5
}

test "a day is scored if the shop was open a whole number of weeks before" (history: List<Day>) {
  var count = 0
  for at, day in history {
    var has_earlier = false
    for earlier in 0..at {
      if (at - earlier) % 7 == 0 and history[earlier] != :closed { has_earlier = true }
    }

    if day != :closed and has_earlier { count += 1 }
  }

  expect missing_days(history) == max(0, 7 - count)
  expect Batch([history], [0]).scored_days[0] == count
}
