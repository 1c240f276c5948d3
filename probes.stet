// Runs four fixed settings, the probes, through a batch, first forward and then backward. What
// they add up is enough to put a floor under the error of any other settings. FLOORS.md explains
// why, and the letters in these comments are its letters.
//
// No answer is taken from a probe, so this code may round differently from the plain version. But
// the floors allow for just the roundings that are here, so check FLOORS.md after any change.
import ./batch { Batch, Row, blank, room_for, width }
import ./history { Weekday, week }
import ./smoothing { Gains }

pub const count = 4

// Any probes give true floors. These are spread over the gains that usually fit sales well, which
// makes the floors tight there.
pub const probes: [Gains; count] = [
  Gains { level: 0.03, trend: 0.001, season: 0.1 },
  Gains { level: 0.12, trend: 0.007, season: 0.065 },
  Gains { level: 0.13, trend: 0.008, season: 0.21 },
  Gains { level: 0.4, trend: 0.013, season: 0.12 },
]

// A row for each probe.
pub type Rows = [Row; count]

// A row for each pair of probes, at `pair(i, j)`.
pub type Pairs = [Row; count * (count + 1) / 2]

pub inline fn pair(i: Int, j: Int) -> Int {
  require 0 <= j <= i < count

  i * (i + 1) / 2 + j
}

pub const no_rows: Rows = [[0.0; width]; count]
pub const no_pairs: Pairs = [[0.0; width]; count * (count + 1) / 2]

// The sums are made this many rows at a time, which keeps their terms in the first-level cache.
pub const block_rows = 32

pub data Sums {
  squared_error: Rows,

  // Over the scored days, G(w), G(a), G(b), G(c), G(a + c) and G(b + c).
  weight: Pairs = no_pairs,
  level: Pairs = no_pairs,
  trend: Pairs = no_pairs,
  season: Pairs = no_pairs,
  level_plus_season: Pairs = no_pairs,
  trend_plus_season: Pairs = no_pairs,

  // What's left at the edges of the sums that telescope: Ea, Eb, Ec and Eab.
  level_edge: Pairs = no_pairs,
  trend_edge: Pairs = no_pairs,
  season_edge: Pairs = no_pairs,
  level_trend_edge: Pairs = no_pairs,
}

// How much each estimate counts toward the weighted forecasts of the days after it: a, b and c.
type Influence {
  level: Rows = no_rows,
  trend: Rows = no_rows,
  seasons: [Rows; week] = [no_rows; week],
}

// The influence after each of a block's rows, which is 0 in the lanes that aren't scored.
type Block {
  level: [Rows; block_rows] = [[[0.0; width]; count]; block_rows],
  trend: [Rows; block_rows] = [[[0.0; width]; count]; block_rows],
  season: [Rows; block_rows] = [[[0.0; width]; count]; block_rows],
}

pub fn run(batch: Batch) -> Sums {
  var misses = List<Row>()
  misses.reserve_exact(count * room_for(batch.demand.size))
  var sums = Sums { squared_error: go_forward(batch, edit misses) }

  var influence = Influence {}, block = Block {}
  for stretch in reverse 0..=batch.late_starts.size {
    (first, last) = batch.rows_of(stretch)
    for done in 0..last - first by block_rows {
      (start, end) = (max(first, last - done - block_rows), last - done)
      go_back(batch, misses, start, end, edit influence, edit block, edit sums.weight)

      (level, trend) = (block.level[..end - start], block.trend[..end - start])
      season = block.season[..end - start]
      add_squares_and_sum(level, season, edit sums.level, edit sums.level_plus_season)
      add_squares_and_sum(trend, season, edit sums.trend, edit sums.trend_plus_season)
      add_squares(season, edit sums.season)
    }

    if stretch > 0 {
      demand = batch.late_starts[stretch - 1].demand
      undo_late_start(demand, batch.weekdays[first], edit influence, edit sums)
    }
  }

  add_level_edge(influence, influence.level, edit sums)
  add_squares([influence.trend], edit sums.trend_edge)
  add_squares(influence.seasons, edit sums.season_edge)
  sums
}

// Saves each row's misses, and returns the sums of their squares.
simd fn go_forward(batch: Batch, edit misses: List<Row>) -> Rows {
  claim misses.size == old misses.size + count * batch.demand.size

  var level = no_rows, trend = no_rows, squares = no_rows, seasons = [no_rows; week]
  for weekday in 0..week {
    for i in 0..count { seasons[weekday][i] = batch.first_seasons[weekday] }
  }

  spec var done = 0
  for stretch in 0..=batch.late_starts.size {
    invariant done == batch.rows_of(stretch).0 and misses.size == old misses.size + count * done

    (start, end) = batch.rows_of(stretch)
    spec done = end
    if stretch > 0 {
      (late, weekday) = (batch.late_starts[stretch - 1], batch.weekdays[start])
      for i in 0..count { late.set_season(level[i], edit seasons[weekday][i]) }
    }

    for row in start..end {
      invariant misses.size == old misses.size + count * row

      (demand, weekday) = (batch.demand[row], batch.weekdays[row])
      for i in 0..count {
        var season = seasons[weekday][i], miss = no_rows[0]
        for k in 0..width {
          is_open = demand[k] != blank
          base = if is_open { level[i][k] + trend[i][k] } else { level[i][k] }
          difference = (demand[k] - season[k]) - base
          miss[k] = if is_open { difference } else { 0.0 }
          level[i][k] = miss[k].mul_add(probes[i].level, base)
          trend[i][k] = miss[k].mul_add(probes[i].trend, trend[i][k])
          season[k] = miss[k].mul_add(probes[i].season, season[k])
          squares[i][k] = miss[k].mul_add(miss[k], squares[i][k])
        }

        seasons[weekday][i] = season
        misses.push(miss)
      }
    }
  }

  var result = no_rows
  for i in 0..count { result[i] = squares[i] }
  result
}

// Takes the influence from the end of a block to its start, and adds the block's G(w) to `sum`.
simd fn go_back(
  batch: Batch,
  misses: [Row],
  start: Size,
  end: Size,
  edit influence: Influence,
  edit block: Block,
  edit sum: Pairs,
) {
  require start <= end <= batch.demand.size, end - start <= block_rows
  require misses.size == count * batch.demand.size

  var level = no_rows, trend = no_rows, squares = no_pairs
  for i in 0..count {
    (level[i], trend[i]) = (influence.level[i], influence.trend[i])
  }

  for row in reverse start..end {
    (demand, weekday) = (batch.demand[row], batch.weekdays[row])
    var weight = no_rows
    for i in 0..count {
      var season = influence.seasons[weekday][i], miss = misses[count * row + i]
      var a = no_rows[0], b = no_rows[0], c = no_rows[0]
      for k in 0..width {
        is_open = demand[k] != blank
        a[k] = if is_open { level[i][k] } else { 0.0 }
        b[k] = if is_open { trend[i][k] } else { 0.0 }
        c[k] = if is_open { season[k] } else { 0.0 }
        rest = b[k].mul_add(-probes[i].trend, c[k].mul_add(-probes[i].season, miss[k]))
        weight[i][k] = a[k].mul_add(-probes[i].level, rest)
        level[i][k] += weight[i][k]
        trend[i][k] = if is_open { trend[i][k] + level[i][k] } else { trend[i][k] }
        season[k] += weight[i][k]
      }

      influence.seasons[weekday][i] = season
      block.level[row - start][i] = a
      block.trend[row - start][i] = b
      block.season[row - start][i] = c
    }

    add_products(weight, weight, edit squares)
  }

  for i in 0..count {
    (influence.level[i], influence.trend[i]) = (level[i], trend[i])
  }

  add_pairs(squares, edit sum)
}

// A season that starts late is its first demand less the level, so the level loses its influence.
simd fn undo_late_start(demand: Row, weekday: Weekday, edit influence: Influence, edit sums: Sums) {
  var drop = copy influence.seasons[weekday]
  for i in 0..count {
    for k in 0..width {
      drop[i][k] = if demand[k] != blank { drop[i][k] } else { 0.0 }
    }
  }

  add_level_edge(influence, drop, edit sums)
  for i in 0..count {
    for k in 0..width { influence.level[i][k] -= drop[i][k] }
  }
}

// Adds to Ea and Eab what G(a) and S(a, b) lose when `drop` is taken from a.
simd fn add_level_edge(influence: Influence, drop: Rows, edit sums: Sums) {
  var left = no_rows
  for i in 0..count {
    for k in 0..width { left[i][k] = influence.level[i][k] - drop[i][k] }
  }

  add_products(influence.level, drop, edit sums.level_edge)
  add_products(drop, left, edit sums.level_edge)
  add_products(influence.trend, drop, edit sums.level_trend_edge)
  add_products(drop, influence.trend, edit sums.level_trend_edge)
}

// Adds G(x) to `sum`.
simd fn add_squares(xs: [Rows], edit sum: Pairs) {
  var squares = no_pairs
  for x in xs { add_products(x, x, edit squares) }
  add_pairs(squares, edit sum)
}

// Adds G(x) to `sum`, and G(x + y) to `sum_of_both`.
simd fn add_squares_and_sum(xs: [Rows], ys: [Rows], edit sum: Pairs, edit sum_of_both: Pairs) {
  require xs.size == ys.size

  var squares = no_pairs, squares_of_both = no_pairs
  for row in 0..xs.size {
    (x, y) = (xs[row], ys[row])
    var both = no_rows
    for i in 0..count {
      for k in 0..width { both[i][k] = x[i][k] + y[i][k] }
    }

    add_products(x, x, edit squares)
    add_products(both, both, edit squares_of_both)
  }

  add_pairs(squares, edit sum)
  add_pairs(squares_of_both, edit sum_of_both)
}

inline fn add_products(x: Rows, y: Rows, edit sum: Pairs) {
  for i in 0..count {
    for j in 0..count {
      if j > i { continue }
      for k in 0..width {
        sum[pair(i, j)][k] = x[i][k].mul_add(y[j][k], sum[pair(i, j)][k])
      }
    }
  }
}

inline fn add_pairs(x: Pairs, edit sum: Pairs) {
  for at in 0..x.size {
    for k in 0..width { sum[at][k] += x[at][k] }
  }
}
