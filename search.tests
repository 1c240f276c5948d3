import random
import sim
import ./bakery
import ./bench/chain
import ./bench/made_up
import ./history { Day }
import ./horizon { DaysAhead, tomorrow }
import ./plain
import ./samples { days, overflowing, overreacting }
import ./smoothing { Settings, Weight, default_grid, gains, grid }

fn expect_plain_outcomes(histories: [List<Day>], candidates: [Settings], ahead: DaysAhead) {
  expect bakery.forecast_all(histories, candidates, ahead)
    == plain.forecast_all(histories, candidates, ahead)
}

fn fits_of(histories: [List<Day>], candidates: [Settings]) -> List<Fit> {
  products = List<Size>.filled_by(histories.size, lane => lane)
  batch = Batch(histories, products)
  target = Target(batch, histories, products, tomorrow)
  copy best_fits(batch, candidates.map(gains), target)[..histories.size]
}

// Enough candidates to need floors, in no order. There are repeats and near repeats, so ties are
// common.
fn many_candidates(edit rng: random.Rng) -> List<Settings> {
  weights: List<Weight> = [0.0, 1e-7, 0.03, 0.1, 0.1000001, 0.3, 1.0]
  List.filled_by(few_candidates + 1 + rng.below(20), _ => {
    if rng.chance(0.5) { return default_grid[rng.below(default_grid.size)] }
    Settings { level: sim.one_of(weights), trend: sim.one_of(weights), season: sim.one_of(weights) }
  })
}

test "ruling candidates out changes no product's outcome" (seed: u32, ahead: DaysAhead) {
  var rng = random.new(seed)
  histories = List.filled_by(rng.below(20), _ => {
    size = rng.below(70)
    if rng.chance(0.5) {
      made_up.history(edit rng, size)
    } else {
      made_up.odd_history(edit rng, size)
    }
  })

  expect_plain_outcomes(histories, many_candidates(edit rng), ahead)
}

test "nor with any sales and closures at all" (
  a: List<Day>,
  b: List<Day>,
  seed: u32,
  ahead: DaysAhead,
) {
  var rng = random.new(seed)
  expect_plain_outcomes([a + b + a, b + a + a + b + b, b], many_candidates(edit rng), ahead)
}

test "nor for a chain's shop, with the default settings" {
  var rng = random.new(3)
  expect_plain_outcomes(chain.shop(edit rng, 6), default_grid, DaysAhead(each(1, 7)))
}

test "every day ahead gets the same settings and typical error" (seed: u32) {
  var rng = random.new(seed)
  histories = [made_up.history(edit rng, 14 + rng.below(40)), made_up.odd_history(edit rng, 40)]
  candidates = many_candidates(edit rng)
  week = List.filled_by(7, at => bakery.forecast_all(histories, candidates, DaysAhead(at + 1)))
  for product in 0..histories.size {
    fits = week.filter_map(outcomes => {
      :fitted(forecast) = outcomes[product] else return none
      (forecast.settings, forecast.typical_error)
    })

    expect fits.all(fit => fit == fits[0])
  }
}

test "when all the candidates tie, the first wins" {
  steady = days("5 5 5 5 5 9 9  5 5 5 5 5 9 9")
  last_day_differs = days("5 5 5 5 5 9 9  5 5 5 5 5 9 30")
  fits = fits_of([steady, last_day_differs], default_grid)
  expect fits.map(fit => (fit.candidate, fit.squared_error)) == [(0, 0.0), (0, 441.0)]
}

test "the best candidate is found in any group, and beats its later copies" {
  jump = days("10 10 10 10 10 10 10  10 50 50 50 50 50 50")
  first_best = each(0, group_size - 1, group_size, 2 * group_size)
  candidates = List.filled_by(2 * group_size + 2, at => {
    Settings { level: if at < first_best { 0.5 } else { 1.0 }, trend: 0.0, season: 0.0 }
  })

  expect fits_of([jump], candidates)[0].candidate == first_best
}

test "overflow makes a product unstable only if all of many candidates overflow" {
  wild = List.filled(few_candidates + 1, overreacting)
  expect bakery.forecast_all([overflowing], wild) == [:unstable]
  expect fits_of([overflowing], wild + grid([0.5], [0.5], [0.5]))[0].candidate == wild.size
}

test "the lowest keys come out in order, from where a lane left off and up to its limit" {
  var keys: List<Keys> = [7, 2, 9, 4, 5, 1].map(key => [u32(key); width])
  var from = [u32(0); width], limits = [u32(0); width], next = [[no_key; width]; tile]
  limits[0] = 6
  (from[1], limits[1]) = (5, 9)
  expect select(edit keys, from, limits, edit next) == 5
  expect next.map(row => row[0]) == [1, 2, 4, 5]
  expect next.map(row => row[1]) == [5, 7, no_key, no_key]
  expect keys[..5].map(row => row[1]) == [7, no_key, no_key, 5, no_key]
}
