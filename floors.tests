import random
import sim
import ./bench/chain
import ./bench/hunt { probe_settings }
import ./bench/made_up
import ./history { Day }
import ./plain
import ./samples { days }
import ./smoothing { Settings, Weight, default_grid, gains }

// Returns the floors for each candidate, with a lane for each history.
fn floors_of(histories: [List<Day>], candidates: [Settings]) -> List<Row> {
  batch = Batch(histories, List<Size>.filled_by(histories.size, lane => lane))
  Floors(batch).find(candidates.map(gains))
}

fn expect_true_floors(histories: [List<Day>], candidates: [Settings]) {
  for at, floors in floors_of(histories, candidates) {
    for lane, history in histories {
      error = plain.squared_error(history, candidates[at])
      expect floors[lane] >= 0.0
      expect floors[lane] <= error or error.is_nan()
    }
  }
}

fn any_candidates(edit rng: random.Rng) -> List<Settings> {
  ends: List<Weight> = [0.0, 1e-30, 0.001, 0.5, 1.0]
  var all = probe_settings()
  for _ in 0..4 {
    all.push(default_grid[rng.below(default_grid.size)])
    all.push(Settings {
      level: sim.one_of(ends),
      trend: sim.one_of(ends),
      season: sim.one_of(ends),
    })
  }

  all
}

test "a floor is never above the plain version's error" (seed: u32) {
  var rng = random.new(seed)
  histories = List.filled_by(width, _ => made_up.history(edit rng, rng.below(100)))
  expect_true_floors(histories, any_candidates(edit rng))
}

test "nor is it when the sales are so large that rounding makes up much of the error" (seed: u32) {
  var rng = random.new(seed)
  histories = List.filled_by(width, _ => made_up.odd_history(edit rng, rng.below(100)))
  expect_true_floors(histories, any_candidates(edit rng))
}

test "nor over years of such sales" (seed: u32) {
  var rng = random.new(seed)
  histories = List.filled_by(3, _ => made_up.odd_history(edit rng, rng.below(1500)))
  expect_true_floors(histories, probe_settings())
}

test "nor with any sales and closures at all" (a: List<Day>, b: List<Day>, seed: u32) {
  var rng = random.new(seed)
  expect_true_floors([a + b + a, b + a + a + b + b, b], any_candidates(edit rng))
}

test "nor with sales that bench/hunt.stet found when the allowances were cut" {
  history = days(
    "2617056 x 2617051 2617053 2617055 2617055 x 2617050 x 2617049 2617053 2617056 2617053 x "
      + "2617055 x 2617049 2617053 2617054 2617058 x 2617055 x 2617050 2617053 2617049 2617064 x "
      + "2617053 x 2617055 2617051"
  )

  expect_true_floors([history], probe_settings())
}

test "the floors are within 1% of the errors at the probes, late starts or not" {
  var rng = random.new(1)
  var history = List<Day>()
  closed_until = each(0, 20)
  for at in 0..200 {
    history.push(
      if at % 7 < 2 and at < closed_until { :closed } else { :sold(u32(20 + rng.below(20))) }
    )
  }

  for at, floors in floors_of([history], probe_settings()) {
    expect floors[0] > 0.99 * plain.squared_error(history, probe_settings()[at])
  }
}

test "they rule out nearly all of the default grid for a shop's products" {
  var rng = random.new(1)
  histories = chain.shop(edit rng, 4)
  floors = floors_of(histories, default_grid)
  var left = 0
  for lane, history in histories {
    best = default_grid.map(settings => plain.squared_error(history, settings)).min() else 0.0
    left += floors.count(row => row[lane] <= best)
  }

  expect 4 <= left <= 40
}

test "a history that every setting fits perfectly has floors of 0" {
  steady = days("5 5 5 5 5 9 9  5 5 5 5 5 9 9")
  expect floors_of([steady], default_grid).all(row => row == zeros)
}

test "so has one that's too long for the allowances" {
  long = List.filled_by(max_days + 1, at => if at < 30 {
    Day.sold(u32(at * at % 11))
  } else {
    Day.closed
  })

  expect floors_of([long], probe_settings()).all(row => row == zeros)
  expect floors_of([copy long[..max_days]], probe_settings()).all(row => row[0] > 0.0)
}
