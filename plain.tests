import random
import ./horizon { tomorrow }
import ./samples { days, fitted, halves, overflowing, overreacting }
import ./smoothing { default_grid }

test "a history that was worked by hand" {
  // Day 8 misses by 16, which leaves a level of 8, a trend of 4 and a season of 14 for its weekday.
  // The next six days follow that trend exactly, and end at a level of 32.
  result = fitted(forecast(days("10 10 10 10 10 10 10  26 22 26 30 34 38 42"), [halves], tomorrow))
  expect result.units == 32.0 + 4.0 + 14.0
  expect result.typical_error == (F32(16 * 16) / 7.0).sqrt()
}

// Winters's equations as the textbooks give them, in F64, starting from the first week's mean.
// Returns the forecast for some days ahead, and the typical error.
fn textbook(sales: [F64], settings: Settings, ahead: Int) -> (F64, F64) {
  (alpha, beta, gamma) = (F64(settings.level), F64(settings.trend), F64(settings.season))
  var level = sales[..7].sum() / 7.0, trend = 0.0, squares = 0.0
  var seasons = sales[..7].map(units => units - level)
  for t in 7..sales.size {
    squares += (sales[t] - (level + trend + seasons[t - 7])).powi(2)
    previous = level
    level = alpha * (sales[t] - seasons[t - 7]) + (1.0 - alpha) * (level + trend)
    trend = beta * (level - previous) + (1.0 - beta) * trend
    seasons.push(gamma * (sales[t] - level) + (1.0 - gamma) * seasons[t - 7])
  }

  (
    level + F64(ahead) * trend + seasons[sales.size - 8 + ahead],
    (squares / F64(sales.size - 7)).sqrt(),
  )
}

test "it finds the settings that fit best by the textbook's equations" (
  seed: u8,
  extra: u8,
  ahead: DaysAhead,
) {
  var rng = random.new(seed)
  sales = List.filled_by(14 + Int(extra), at => u32(100 + at / 3 + at % 7 * 9 + rng.below(30)))
  exact = sales.map(units => F64(units))
  result = fitted(forecast(sales.map(units => Day.sold(units)), default_grid, ahead))

  (expected, error) = textbook(exact, result.settings, ahead.count)
  expect (F64(result.units) - expected).abs() < 0.001
  expect (F64(result.typical_error) - error).abs() < 0.001
  expect default_grid.all(settings => textbook(exact, settings, 1).1 > error - 0.001)
}

test "a tie goes to the earlier settings" {
  steady = days("5 5 5 5 5 9 9  5 5 5 5 5 9 9")
  other = Settings { level: 0.1, trend: 0.0, season: 0.1 }
  expect fitted(forecast(steady, [halves, other], tomorrow)).settings == halves
  expect fitted(forecast(steady, [other, halves], tomorrow)).settings == other
}

test "it flags what it can't forecast" {
  expect forecast([], [halves], tomorrow) == :too_short(7)
  expect forecast(days("1 2 3 4 5 6 7  1 2 3 4 5 6"), [halves], tomorrow) == :too_short(1)
  expect forecast(days("x 2 3 4 5 6 7  x 2 3 4 5 6 7  x 2 3 4 5 6 7"), [halves], tomorrow)
    == :unseen_weekday

  expect forecast(overflowing, [overreacting], tomorrow) == :unstable
}
