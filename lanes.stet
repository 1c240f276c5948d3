// Fits Holt-Winters to a batch of products at once, with a different product in each lane.
//
// A lane has to give the plain version's answer to the last bit, so it does the same float
// operations in the same order. Don't regroup a sum here or fuse a multiply with an add.
import ./batch { Batch, Row, no_sales, width }
import ./history { week }

// How many settings go through the days together. Each day depends on the one before, so with
// fewer the processor would wait for its own results, and with more it runs out of registers.
pub const tile = 4

// Throughout, j picks one of the tile's rows and k the lane.
pub type Tile = [Row; tile]

const zeros: Tile = [[0.0; width]; tile]

// The gains that each lane is to try.
pub data Trials { level: Tile = zeros, trend: Tile = zeros, season: Tile = zeros }

pub data Results { squared_error: Tile = zeros, tomorrow: Tile = zeros }

pub simd fn smooth(batch: Batch, gains: Trials, edit results: Results) {
  var level = zeros, trend = zeros, squared_error = zeros, seasons = [zeros; week]
  for weekday in 0..week {
    for j in 0..tile { seasons[weekday][j] = batch.first_seasons[weekday] }
  }

  for stretch in 0..=batch.late_starts.size {
    (start, end) = batch.rows_of(stretch)
    if stretch > 0 {
      (late, weekday) = (batch.late_starts[stretch - 1], batch.weekdays[start])
      for j in 0..tile { late.set_season(level[j], edit seasons[weekday][j]) }
    }

    // In a lane with no sales the trend isn't applied and the miss is 0, so nothing changes.
    for row in start..end {
      (sales, weekday) = (batch.sales[row], batch.weekdays[row])
      for j in 0..tile {
        // Indexing by the weekday inside the loop below would keep its rows out of registers.
        var season = seasons[weekday][j]
        for k in 0..width {
          is_open = sales[k] != no_sales
          base = if is_open { level[j][k] + trend[j][k] } else { level[j][k] }
          difference = (sales[k] - season[k]) - base
          miss = if is_open { difference } else { 0.0 }
          level[j][k] = base + gains.level[j][k] * miss
          trend[j][k] += gains.trend[j][k] * miss
          season[k] += gains.season[j][k] * miss
          squared_error[j][k] += miss * miss
        }

        seasons[weekday][j] = season
      }
    }
  }

  for j in 0..tile {
    season = seasons[batch.days % week][j]
    for k in 0..width {
      results.squared_error[j][k] = squared_error[j][k]
      results.tomorrow[j][k] = (level[j][k] + trend[j][k]) + season[k]
    }
  }
}
