test "1 to 7 days ahead are accepted" {
  count = each(1..=7)
  expect DaysAhead(count).count == count
}

test "any other number is refused" {
  count = each(0, 8, -1, Int.min_value(), Int.max_value())
  expect DaysAhead(count) fails InvalidDaysAhead { .. }
}

test "tomorrow is the position after a history's last, by either name" {
  expect tomorrow.asked_day(14) == 14 and DaysAhead(7).asked_day(14) == 20
  expect tomorrow.day_after(14) == 14 and DaysAhead(7).day_after(14) == 20
}

expect DaysAhead(1) == tomorrow
expect "{InvalidDaysAhead { count: 8 }}" == "the days ahead must be from 1 to 7, not 8"
