import random
import sim
import ./bench/chain
import ./bench/hunt { probe_settings }
import ./bench/made_up
import ./history { Day }
import ./plain
import ./samples { days }
import ./smoothing { Settings, Weight, default_grid, gains }

// Returns the floors for each candidate, with a lane for each history.
fn floors_of(histories: [List<Day>], candidates: [Settings]) -> List<Row> {
  batch = Batch(histories, List<Size>.filled_by(histories.size, lane => lane))
  Floors(batch).find(candidates.map(gains))
}

fn expect_true_floors(histories: [List<Day>], candidates: [Settings]) {
  for at, floors in floors_of(histories, candidates) {
    for lane, history in histories {
      error = plain.squared_error(history, candidates[at])
      expect floors[lane] >= 0.0
      expect floors[lane] <= error or error.is_nan()
    }
  }
}

fn any_candidates(edit rng: random.Rng) -> List<Settings> {
  ends: List<Weight> = [0.0, 1e-30, 0.001, 0.5, 1.0]
  var all = probe_settings()
  for _ in 0..4 {
    all.push(default_grid[rng.below(default_grid.size)])
    all.push(Settings {
      level: sim.one_of(ends),
      trend: sim.one_of(ends),
      season: sim.one_of(ends),
    })
  }

  all
}

test "a floor is never above the plain version's error" (seed: u32) {
  var rng = random.new(seed)
  histories = List.filled_by(width, _ => made_up.history(edit rng, rng.below(100)))
  expect_true_floors(histories, any_candidates(edit rng))
}

test "nor is it when the sales are so large that rounding makes up much of the error" (seed: u32) {
  var rng = random.new(seed)
  histories = List.filled_by(width, _ => made_up.odd_history(edit rng, rng.below(100)))
  expect_true_floors(histories, any_candidates(edit rng))
}

test "nor over years of such sales" (seed: u32) {
  var rng = random.new(seed)
  histories = List.filled_by(3, _ => made_up.odd_history(edit rng, rng.below(1500)))
  expect_true_floors(histories, probe_settings())
}

test "nor when many of them sold out" (seed: u32) {
  var rng = random.new(seed)
  var histories = List.filled_by(4, _ => made_up.odd_history(edit rng, rng.below(200)))
  for edit history in histories { made_up.sell_out(edit rng, edit history, rng.float()) }
  expect_true_floors(histories, probe_settings())
}

test "nor with any sales and closures at all" (a: List<Day>, b: List<Day>, seed: u32) {
  var rng = random.new(seed)
  expect_true_floors([a + b + a, b + a + a + b + b, b], any_candidates(edit rng))
}

test "nor with sales that bench/hunt.stet found when the allowances were cut" {
  history = days(
    "2617056 x 2617051 2617053 2617055 2617055 x 2617050 x 2617049 2617053 2617056 2617053 x "
      + "2617055 x 2617049 2617053 2617054 2617058 x 2617055 x 2617050 2617053 2617049 2617064 x "
      + "2617053 x 2617055 2617051"
  )

  expect_true_floors([history], probe_settings())
}

test "nor when the closures make a probe unstable, until its sums near overflow" {
  // It's sold on one weekday, which moves on every 20 weeks.
  history = List.filled_by(65_000, at => {
    if at % 7 == at / 140 % 7 { Day.sold(u32(at * at % 11) * 400_000_000) } else { Day.closed }
  })

  expect probes.run(Batch([history], [0])).trend.any(row => row[0] > 1e35)
  for size in [3000, 20_000, 65_000] {
    expect_true_floors([copy history[..size]], probe_settings())
  }
}

test "the floors are within 1% of the errors at the probes, late starts or not" {
  var rng = random.new(1)
  var history = List<Day>()
  closed_until = each(0, 20)
  for at in 0..200 {
    history.push(
      if at % 7 < 2 and at < closed_until { :closed } else { :sold(u32(20 + rng.below(20))) }
    )
  }

  for at, floors in floors_of([history], probe_settings()) {
    expect floors[0] > 0.99 * plain.squared_error(history, probe_settings()[at])
  }
}

test "they rule out nearly all of the default grid for a shop's products" {
  var rng = random.new(1)
  histories = chain.shop(edit rng, 4)
  floors = floors_of(histories, default_grid)
  var left = 0
  for lane, history in histories {
    best = default_grid.map(settings => plain.squared_error(history, settings)).min() else 0.0
    left += floors.count(row => row[lane] <= best)
  }

  expect 4 <= left <= 40
}

test "a history that every setting fits perfectly has floors of 0" {
  steady = days("5 5 5 5 5 9 9  5 5 5 5 5 9 9")
  expect floors_of([steady], default_grid).all(row => row == zeros)
}

test "so has one that's too long for the allowances" {
  long =
    List.filled_by(65_537, at => if at < 30 { Day.sold(u32(at * at % 11)) } else { Day.closed })

  expect floors_of([long], probe_settings()).all(row => row == zeros)
  expect floors_of([copy long[..65_536]], probe_settings()).all(row => row[0] > 0.0)
}

// The allowances are for the worst case, so sales can seldom show that one is missing. The rest of
// these tests hold each of them to FLOORS.md, in its letters, and take no limit from floors.stet.

const u = 1.0625 / 16_777_216.0

// Two histories of different lengths, for a test of the second lane.
fn any_pair(seed: u32) -> List<List<Day>> {
  var rng = random.new(seed)
  List.filled_by(2, _ => {
    size = 30 + rng.below(if rng.chance(0.8) { 70 } else { 700 })
    if rng.chance(0.5) {
      made_up.history(edit rng, size)
    } else {
      made_up.odd_history(edit rng, size)
    }
  })
}

// Returns f and Y.
fn late_starts_and_peak_demand(history: [Day]) -> (F64, F64) {
  var was_open = [false; 7], was_scored = false, late = 0.0, peak = 0.0
  for at, day in history {
    :sold(units) = day else continue
    if was_open[at % 7] { was_scored = true } else if was_scored { late += 1.0 }
    (was_open[at % 7], peak) = (true, max(peak, F64(units)))
  }

  (late, peak)
}

// Returns W, A, B and C for a probe, in the second lane.
fn norms(sums: Sums, i: Int) -> (F64, F64, F64, F64) {
  at = pair(i, i)
  (w, edge) = (F64(sums.weight[at][1]), F64(sums.season_edge[at][1]))
  a = F64(sums.level[at][1]) + w + edge
  (b, c) = (F64(sums.trend[at][1]) + a, F64(sums.season[at][1]) + w + edge)
  (w.sqrt(), a.sqrt(), b.sqrt(), c.sqrt())
}

// How far r may be off, for a run whose misses have the norm `r`.
fn most_off(histories: [List<Day>], sums: Sums, i: Int, r: F64, beta: F64, gamma: F64) -> F64 {
  longest = max(histories[0].size, histories[1].size)
  (d, k) = (F64(longest), F64(longest / 7 + 1))
  ((f, y), (w, a, b, c)) = (late_starts_and_peak_demand(histories[1]), norms(sums, i))
  v = (d.sqrt() + 2.0 * f) * (2.0 * y + f * (2.0 * y + r + gamma * k.sqrt() * r))
    + gamma * k * r
    + 4.0 * r
  u * v * (3.0 * a + 2.0 * c + 4.0 * w) + 2.0 * u * beta * (d + 4.0) * r * (a + b)
}

// The code works its allowances out in F32.
fn covers(allowance: F32, needed: F64) -> Bool { F64(allowance) >= 0.9999 * needed }

test "the allowances for the runs are all that FLOORS.md asks for" (seed: u32) {
  histories = any_pair(seed)
  batch = Batch(histories, [0, 1])
  sums = probes.run(batch)
  var added = Floors { q: Quadratic {}, r: sums.squared_error }
  added.allow_for_runs(Sizes(sums), batch)
  if added.share[1] == 0.0 { return }

  // Any s and t E will do, so these are read off the result. The share itself is rounded twice.
  d = F64(batch.days)
  (s, te) = ((1.0 - F64(added.share[1]) - (d + 14.0) * u) / 4.0, F64(added.margin[1]) / 4.0)
  expect s > 0.0 and te > 0.0
  for i, probe in probes.probes {
    r = F64(sums.squared_error[i][1])
    fixed = most_off(histories, sums, i, 0.0, 0.0, 0.0)
    own = most_off(histories, sums, i, r.sqrt(), F64(probe.trend), F64(probe.season))
    x = fixed + own + u * d * r

    p0 = most_off(histories, sums, i, 1.0, 0.0, 0.0) - fixed
    p_trend = most_off(histories, sums, i, 1.0, 1.0, 0.0) - fixed - p0
    p_season = most_off(histories, sums, i, 1.0, 0.0, 1.0) - fixed - p0
    expect covers(added.q.constant[pair(i, i)][1], x * x / te + 3.0 * p0 * p0 / s)
    expect covers(added.q.trend_trend[pair(i, i)][1], 3.0 * p_trend * p_trend / s)
    expect covers(added.q.season_season[pair(i, i)][1], 3.0 * p_season * p_season / s)
  }
}

// An entry of each coefficient in the second lane, in the order of `products`.
fn Quadratic.entries(self, i: Int, j: Int) -> List<F32> {
  [
    @constant,
    @level,
    @trend,
    @season,
    @level_level,
    @level_trend,
    @level_season,
    @trend_trend,
    @trend_season,
    @season_season,
  ].map(pairs => pairs[pair(i, j)][1])
}

// Which two of [w, a, b, c] each coefficient multiplies.
const products = [(0, 0), (0, 1), (0, 2), (0, 3), (1, 1), (1, 2), (1, 3), (2, 2), (2, 3), (3, 3)]

fn allowance_for_sums(batch: Batch, sums: Sums) -> Quadratic {
  var added = Quadratic {}
  added.allow_for_sums(Sizes(sums), batch)
  added
}

test "so are the allowances for the sums" (seed: u32) {
  batch = Batch(any_pair(seed), [0, 1])
  sums = probes.run(batch)
  blocks = batch.demand.size / block_rows + batch.late_starts.size + 1
  epsilon = F64(block_rows + blocks + 64) * u
  for i in 0..count {
    (w, a, b, c) = norms(sums, i)
    (ww, aa, bb, cc) = (w * w, a * a, b * b, c * c)
    sizes = [
      ww,
      2.0 * aa,
      16.0 * aa + bb / 16.0,
      2.0 * cc,
      aa,
      4.0 * aa + bb,
      3.0 * (aa + cc),
      bb,
      3.0 * (bb + cc),
      cc,
    ]

    for at, allowance in allowance_for_sums(batch, sums).entries(i, i) {
      expect covers(allowance, 4.0 * epsilon * sizes[at])
    }
  }
}

// A probe's [w, a, b, c] for each scored day, with just the roundings that probes.stet makes.
fn terms(history: [Day], probe: Gains) -> List<[F64; 4]> {
  var level = F32(0), trend = F32(0), seasons: [F32?; 7] = [none; 7]
  var misses = List<F32?>.filled(history.size, none)
  for at, day in history {
    :sold(units) = day else continue
    season = seasons[at % 7] else {
      seasons[at % 7] = F32(units) - level
      continue
    }

    miss = (F32(units) - season) - (level + trend)
    (level, trend) = (miss.mul_add(probe.level, level + trend), miss.mul_add(probe.trend, trend))
    (seasons[at % 7], misses[at]) = (miss.mul_add(probe.season, season), miss)
  }

  var a = F32(0), b = F32(0), c = [F32(0); 7], all = List<[F64; 4]>()
  for at, day in reverse history {
    if misses[at] is some(miss) {
      w = a.mul_add(-probe.level, b.mul_add(-probe.trend, c[at % 7].mul_add(-probe.season, miss)))
      all.push([F64(w), F64(a), F64(b), F64(c[at % 7])])
      (a, b, c[at % 7]) = (a + w, b + (a + w), c[at % 7] + w)
    } else if day is :sold(_) {
      a -= c[at % 7]
    }
  }

  all
}

test "each entry of Q is as near to its exact sum as the allowances suppose" (seed: u32) {
  histories = any_pair(seed)
  batch = Batch(histories, [0, 1])
  sums = probes.run(batch)
  var q = Quadratic {}
  q.set(sums)

  added = allowance_for_sums(batch, sums)
  i = Sim.below(count)
  j = Sim.below(i + 1)
  (xs, ys) = (terms(histories[1], probes.probes[i]), terms(histories[1], probes.probes[j]))
  for at, (m, n) in products {
    var exact = 0.0
    for day, x in xs {
      exact += x[m] * ys[day][n] + if m == n { 0.0 } else { x[n] * ys[day][m] }
    }

    supposed = (F64(added.entries(i, i)[at]) * F64(added.entries(j, j)[at])).sqrt() / 4.0
    expect (F64(q.entries(i, j)[at]) - exact).abs() <= supposed
  }
}

test "a batch's floors have both kinds of allowance" {
  batch = Batch(any_pair(1), [0, 1])
  sums = probes.run(batch)
  var whole = Floors { q: Quadratic {}, r: sums.squared_error }
  whole.q.set(sums)
  whole.q.allow_for_sums(Sizes(sums), batch)
  whole.allow_for_runs(Sizes(sums), batch)
  floors = Floors(batch)
  expect floors.share[1] > 0.0
    and (floors.share[1], floors.margin[1]) == (whole.share[1], whole.margin[1])
  for i in 0..count { expect floors.q.entries(i, i) == whole.q.entries(i, i) }
}

test "a floor is rᵀ Q⁻¹ r, less the margin and times the share" {
  var floors = Floors {
    q: Quadratic {},
    r: [[4.0; width]; count],
    margin: [2.0; width],
    share: [0.5; width],
  }

  for i in 0..count { floors.q.constant[pair(i, i)] = [2.0; width] }
  expect floors.find([probes.probes[0]]) == [[(4.0 * 16.0 / 2.0 - 2.0) * 0.5; width]]
}

// These sums are made up, so that each can be too large by itself.
test "a lane whose sums come near to overflowing has no floors" {
  batch = Batch([days("1 2 3 4 5 6 7  7 6 5 4 3 2 1")], [0])
  (small, large): (Rows, Rows) = ([[1e28; width]; count], [[1e30; width]; count])
  too_large = each("none", "error", "trend", "season")
  sizes = Sizes {
    weight: small,
    level: small,
    trend: if too_large == "trend" { large } else { small },
    season: if too_large == "season" { large } else { small },
  }

  var floors = Floors { q: Quadratic {}, r: if too_large == "error" { large } else { small } }
  floors.allow_for_runs(sizes, batch)
  expect (floors.share[0] > 0.0) == (too_large == "none")
}
