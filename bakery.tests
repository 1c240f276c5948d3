import ./samples { days, fitted }

const halves = Settings { level: 0.5, trend: 0.5, season: 0.5 }

fn alone(history: [Day], candidates: [Settings] = default_grid) -> Outcome {
  forecast_all([copy history], candidates)[0]
}

expect forecast_all([]).is_empty()

test "a weekly pattern is continued, whichever weekday tomorrow is" {
  pattern: List<u32> = [20, 22, 25, 24, 40, 90, 60]
  size = each(14..22)
  forecast = fitted(alone(List.filled_by(size, at => Day.sold(pattern[at % 7]))))
  expect forecast.units == F32(pattern[size % 7])
  expect forecast.typical_error == 0.0
}

test "a steady rise is continued" {
  forecast = fitted(alone(List.filled_by(140, at => Day.sold(u32(50 + 2 * at)))))
  expect forecast.units.is_near(330.0, 0.1)
}

test "a fall that would pass zero stops there" {
  falling = days("90 90 90 90 90 90 90  90 90 75 60 45 30 15 0")
  expect fitted(alone(falling, [Settings { level: 1.0, trend: 1.0, season: 0.0 }])).units == 0.0
}

test "each product in a batch gets its own outcome" {
  outcomes = forecast_all([
    [],
    days("1 2 3 4 5 6 7  1 2 3 4 5 6"),
    days("1 2 3 4 5 6 7  1 2 3 4 5 6 7"),
    days("x 2 3 4 5 6 7  x 2 3 4 5 6 7  x 2 3 4 5 6 7"),
    List.filled(100, Day.closed),
  ])

  expect outcomes == [
    :too_short(7),
    :too_short(1),
    :fitted(Forecast { units: 1.0, typical_error: 0.0, settings: default_grid[0] }),
    :unseen_weekday,
    :too_short(7),
  ]
}

test "the best settings win from any place in the list, and a tie goes to the first" {
  // With a level weight of 1 the season's weight makes no difference, so all such settings tie.
  jump = days("10 10 10 10 10 10 10  10 50 50 50 50 50 50")
  (count, first_best) = (each(1..10), each(0..9))
  if first_best >= count { return }
  candidates = List.filled_by(count, at => {
    Settings { level: if at < first_best { 0.5 } else { 1.0 }, trend: 0.0, season: F32(at) / 16.0 }
  })

  expect fitted(alone(jump, candidates)).settings == candidates[first_best]
}

test "settings that overflow are passed over, and spoil no other lane" {
  wild = Settings { level: 0.3, trend: 1.0, season: 1.0 }
  long = List.filled_by(4000, at => Day.sold(u32(at * at % 11)))
  expect fitted(alone(long, [wild, halves, wild])).settings == halves

  outcomes = forecast_all([long, List.filled(14, Day.sold(5))], [wild])
  expect outcomes[0] == :unstable
  expect fitted(outcomes[1]).units == 5.0
}

test "closed days aren't days without demand" {
  holiday = List.filled(each(0..16), Day.closed)
  forecast = fitted(alone(List.filled(14, Day.sold(30)) + holiday))
  expect forecast.units == 30.0 and forecast.typical_error == 0.0
}

test "a closed day doesn't shift the weekdays" {
  expect fitted(alone(days("70 1 2 3 4 5 6  70 1 x 3 4 5 6  70 1 2 x x 5 6"))).units == 70.0
}

test "a product that's only baked on Saturdays is forecast for Saturdays" {
  weeks = List.filled_by(8 * 7, at => if at % 7 == 0 { Day.sold(12) } else { Day.closed })
  expect fitted(alone(weeks)).units == 12.0
  expect alone(weeks + [Day.sold(12)]) == :unseen_weekday
}
