// Puts a floor under the squared error that the plain version would get with any gains, without
// trying them. FLOORS.md has the argument, and the reason for each allowance for rounding.
import ./batch { Batch, Row, width }
import ./history { week }
import ./probes { Pairs, Rows, Sums, block_rows, count, no_pairs, no_rows, pair }
import ./smoothing { Gains }

// The most that one F32 operation is off by, as a share of its result, and a sixteenth more to
// cover the rounding of roundings.
const rounding: F32 = 1.0625 / 16_777_216.0

// That sixteenth is only enough up to here. The floors of a longer batch are 0.
const max_days = 65_536

const zeros: Row = [0.0; width]

// Q, with a coefficient for each product of gains.
type Quadratic {
  constant: Pairs = no_pairs,
  level: Pairs = no_pairs,
  trend: Pairs = no_pairs,
  season: Pairs = no_pairs,
  level_level: Pairs = no_pairs,
  level_trend: Pairs = no_pairs,
  level_season: Pairs = no_pairs,
  trend_trend: Pairs = no_pairs,
  trend_season: Pairs = no_pairs,
  season_season: Pairs = no_pairs,
}

// A floor is (rᵀ Q⁻¹ r - margin) * share.
pub type Floors { q: Quadratic, r: Rows, margin: Row = zeros, share: Row = zeros }

pub simd fn Floors.new(batch: Batch) -> Floors {
  sums = probes.run(batch)
  var floors = Floors { q: Quadratic {}, r: sums.squared_error }
  floors.q.set(sums)

  sizes = Sizes(sums)
  floors.q.allow_for_sums(sizes, batch)
  floors.allow_for_runs(sizes, batch)
  floors
}

simd fn Quadratic.set(edit self, sums: Sums) {
  for at in 0..no_pairs.size {
    for k in 0..width {
      (w, a, b, c) = (sums.weight[at][k], sums.level[at][k], sums.trend[at][k], sums.season[at][k])
      (a_edge, ab_edge) = (sums.level_edge[at][k], sums.level_trend_edge[at][k])
      @constant[at][k] = w
      @level[at][k] = a_edge - w
      @trend[at][k] = ab_edge - 2.0 * (a + a_edge)
      @season[at][k] = sums.season_edge[at][k] - w
      @level_level[at][k] = a
      @level_trend[at][k] = sums.trend_edge[at][k] + (a + a_edge) - ab_edge
      @level_season[at][k] = sums.level_plus_season[at][k] - a - c
      @trend_trend[at][k] = b
      @trend_season[at][k] = sums.trend_plus_season[at][k] - b - c
      @season_season[at][k] = c
    }
  }
}

// W², A², B² and C² for each probe, which the rounding errors are measured against.
type Sizes { weight: Rows, level: Rows, trend: Rows, season: Rows }

simd fn Sizes.new(sums: Sums) -> Sizes {
  var weight = no_rows, level = no_rows, trend = no_rows, season = no_rows
  for i in 0..count {
    at = pair(i, i)
    for k in 0..width {
      weight[i][k] = sums.weight[at][k]
      shared = weight[i][k] + sums.season_edge[at][k]
      level[i][k] = sums.level[at][k] + shared
      trend[i][k] = sums.trend[at][k] + level[i][k]
      season[i][k] = sums.season[at][k] + shared
    }
  }

  Sizes { weight, level, trend, season }
}

// Raises Q's diagonal by enough to cover the rounding in its sums, and in working out a floor.
simd fn Quadratic.allow_for_sums(edit self, sizes: Sizes, batch: Batch) {
  blocks = batch.demand.size / block_rows + batch.late_starts.size + 1
  error = F32(count * (block_rows + blocks + 64)) * rounding
  for i in 0..count {
    at = pair(i, i)
    for k in 0..width {
      (w, a) = (error * sizes.weight[i][k], error * sizes.level[i][k])
      (b, c) = (error * sizes.trend[i][k], error * sizes.season[i][k])
      @constant[at][k] += w
      @level[at][k] += 2.0 * a
      @trend[at][k] += 16.0 * a + b / 16.0
      @season[at][k] += 2.0 * c
      @level_level[at][k] += a
      @level_trend[at][k] += 4.0 * a + b
      @level_season[at][k] += 3.0 * (a + c)
      @trend_trend[at][k] += b
      @trend_season[at][k] += 3.0 * (b + c)
      @season_season[at][k] += c
    }
  }
}

// Allows for the rounding in the probes' own runs, and in the run that a floor is for.
simd fn Floors.allow_for_runs(edit self, sizes: Sizes, batch: Batch) {
  if batch.days > max_days { return }

  (days, weeks) = (F32(batch.days), F32(batch.days / week + 1))
  var late = zeros, least = copy @r[0]
  for start in batch.late_starts {
    for k in 0..width {
      late[k] += if start.demand[k] >= 0.0 { 1.0 } else { 0.0 }
    }
  }

  for i in 1..count {
    for k in 0..width { least[k] = min(least[k], @r[i][k]) }
  }

  // How far r may be off: x, and p0 + β pβ + γ pγ for each unit of the misses' norm.
  var x = no_rows, p0 = no_rows, p_trend = no_rows, p_season = no_rows
  var x_share = zeros, p_share = zeros, total_size = zeros
  for i in 0..count {
    for k in 0..width {
      (w, a) = (sizes.weight[i][k].sqrt(), sizes.level[i][k].sqrt())
      (b, c) = (sizes.trend[i][k].sqrt(), sizes.season[i][k].sqrt())
      reach = rounding * (3.0 * a + 2.0 * c + 4.0 * w)
      spread = days.sqrt() + 2.0 * late[k]
      p0[i][k] = reach * (spread * late[k] + 4.0)
      p_trend[i][k] = rounding * 2.0 * (days + 4.0) * (a + b)
      p_season[i][k] = reach * (spread * late[k] * weeks.sqrt() + weeks)

      gains = probes.probes[i]
      own = p0[i][k] + gains.trend * p_trend[i][k] + gains.season * p_season[i][k]
      from_demand = reach * spread * 2.0 * batch.peak_demand[k] * (late[k] + 1.0)
      x[i][k] = 2.0 * from_demand + own * @r[i][k].sqrt() + rounding * days * @r[i][k]

      // Any positive shares would do. These lose about the least.
      x_share[k] += x[i][k] / @r[i][k] / F32(2 * count)
      p_share[k] += own / @r[i][k].sqrt() / F32(2 * count)
      total_size[k] += @r[i][k] + sizes.trend[i][k] + sizes.season[i][k]
    }
  }

  for i in 0..count {
    at = pair(i, i)
    for k in 0..width {
      scale = 3.0 / p_share[k]
      @q.constant[at][k] += x[i][k] * (x[i][k] / (x_share[k] * least[k]))
      @q.constant[at][k] += scale * p0[i][k] * p0[i][k]
      @q.trend_trend[at][k] += scale * p_trend[i][k] * p_trend[i][k]
      @q.season_season[at][k] += scale * p_season[i][k] * p_season[i][k]
    }
  }

  for k in 0..width {
    @margin[k] = F32(count) * x_share[k] * least[k]
    share = 1.0 - F32(count) * p_share[k] - rounding * (days + 16.0)

    // A lane has no floors if its sums may have overflowed, or if every miss was 0.
    is_usable = (total_size[k] < 1e30) & (least[k] > 0.0) & (share > 0.0)
    @share[k] = if is_usable { share } else { 0.0 }
  }
}

// A floor isn't negative, -0 or NaN, so floors are in the same order as their bits.
pub spec fn is_floor(floor: F32) -> Bool { floor > 0.0 or identical(floor, 0.0) }

pub spec fn are_floors(rows: [Row]) -> Bool {
  every row in rows {
    every floor in row { is_floor(floor) }
  }
}

// Returns each candidate's floors.
pub simd fn Floors.find(self, candidates: [Gains]) -> List<Row> {
  claim result.size == candidates.size and are_floors(result)

  var floors = List<Row>.filled(candidates.size, [0.0; width])

  // The parts of Q that don't depend on the season's gain, which a grid changes most often.
  var fixed = no_pairs, slope = no_pairs
  for position, gains in candidates {
    (alpha, beta, gamma) = (gains.level, gains.trend, gains.season)
    is_same = position > 0
      and alpha == candidates[position - 1].level
      and beta == candidates[position - 1].trend
    if not is_same {
      for at in 0..no_pairs.size {
        for k in 0..width {
          by_both = @q.level_trend[at][k].mul_add(beta, @q.level[at][k])
          by_level = @q.level_level[at][k].mul_add(alpha, by_both)
          by_trend = @q.trend_trend[at][k].mul_add(beta, @q.trend[at][k])
          by_season = @q.trend_season[at][k].mul_add(beta, @q.season[at][k])
          fixed[at][k] = by_level.mul_add(alpha, by_trend.mul_add(beta, @q.constant[at][k]))
          slope[at][k] = @q.level_season[at][k].mul_add(alpha, by_season)
        }
      }
    }

    var q = no_pairs
    for at in 0..no_pairs.size {
      for k in 0..width {
        q[at][k] = @q.season_season[at][k].mul_add(gamma, slope[at][k]).mul_add(gamma, fixed[at][k])
      }
    }

    var floor = inverse_form(edit q, @r)
    for k in 0..width {
      allowed = (floor[k] - @margin[k]) * @share[k]
      floor[k] = if allowed > 0.0 { allowed } else { 0.0 }
    }

    floors[position] = floor
  }

  floors
}

// Returns rᵀ q⁻¹ r, by Gaussian elimination.
inline fn inverse_form(edit q: Pairs, r: Rows) -> Row {
  var rest = no_rows, sum = zeros
  for i in 0..count { rest[i] = r[i] }
  for pivot in 0..count {
    var inverse = zeros, part = zeros
    for k in 0..width {
      inverse[k] = -1.0 / q[pair(pivot, pivot)][k]
      part[k] = rest[pivot][k] * inverse[k]
      sum[k] = (-part[k]).mul_add(rest[pivot][k], sum[k])
    }

    for i in 0..count {
      if i <= pivot { continue }
      var factor = zeros
      for k in 0..width {
        factor[k] = q[pair(i, pivot)][k] * inverse[k]
        rest[i][k] = part[k].mul_add(q[pair(i, pivot)][k], rest[i][k])
      }

      for j in 0..count {
        if not (pivot < j <= i) { continue }
        for k in 0..width {
          q[pair(i, j)][k] = factor[k].mul_add(q[pair(j, pivot)][k], q[pair(i, j)][k])
        }
      }
    }
  }

  sum
}
