// Fits Holt-Winters to a batch of products at once, with a different product in each lane.
//
// A lane has to give the plain version's answer to the last bit, so it does the same float
// operations in the same order. Don't regroup a sum here or fuse a multiply with an add.
part proofs/lanes, proofs/lane_model

import ./batch { Batch, Row, blank, width }
import ./history { Day, Weekday, steps_to, trend_steps, week }
import ./horizon { DaysAhead }
import ./layout { Lanes }
import ./model { State }
import ./smoothing { Gains }

// How many settings go through the days together. Each day depends on the one before, so with
// fewer the processor would wait for its own results, and with more it runs out of registers.
pub const tile = 4

// Throughout, j picks one of the tile's rows and k the lane.
pub type Tile = [Row; tile]

const zeros: Tile = [[0.0; width]; tile]

// The gains that each lane is to try.
pub data Trials { level: Tile = zeros, trend: Tile = zeros, season: Tile = zeros }

pub data Results { squared_error: Tile = zeros, units: Tile = zeros }

// The day to forecast: its weekday in the batch, and how many steps each lane's trend takes to it.
pub data Target { weekday: Weekday, steps: Row }

pub spec fn Target.is_for(self, batch: Batch, k: Int, history: [Day], ahead: DaysAhead) -> Bool {
  require 0 <= k < width

  @weekday == ahead.asked_day(batch.days) % week
    and identical(@steps[k], F32(steps_to(history, ahead.count)))
}

// The histories and the products are those that the batch was made from.
pub fn Target.new(
  batch: Batch,
  histories: [List<Day>],
  products: [Size],
  ahead: DaysAhead,
) -> Target {
  require products.size <= width
  proved require every product in products { product < histories.size }
  claim every k, product in products { result.is_for(batch, k, histories[product], ahead) }

  var steps = [F32(0); width]
  for k, product in products { steps[k] = F32(trend_steps(histories[product], ahead)) }
  Target { weekday: ahead.asked_day(batch.days) % week, steps }
}

pub simd fn smooth(batch: Batch, gains: Trials, target: Target, edit results: Results) {
  claim every j in 0..tile {
    every k in 0..width {
      identical(results.squared_error[j][k], error_of(batch, k, gains.at(j, k)))
        and identical(results.units[j][k], units_of(batch, k, gains.at(j, k), target))
    }
  }

  var level = zeros, trend = zeros, squared_error = zeros, seasons = [zeros; week]
  for weekday in 0..week {
    for j in 0..tile { seasons[weekday][j] = batch.first_seasons[weekday] }
  }

  proof starts_right(Tiles { level, trend, seasons, squared_error }, batch, gains)
  for stretch in 0..=batch.late_starts.size {
    spec tiles = Tiles { level, trend, seasons, squared_error }

    invariant tiles.are_at(0, tile, batch, gains, max(0, stretch - 1), batch.rows_of(stretch).0)

    (start, end) = batch.rows_of(stretch)
    if stretch > 0 {
      (late, weekday) = (batch.late_starts[stretch - 1], batch.weekdays[start])
      for j in 0..tile {
        spec now = Tiles { level, trend, seasons, squared_error }

        // The tile's rows before j have had this late start, and the rest haven't.
        invariant now.are_at(0, j, batch, gains, stretch, start)
          and now.are_at(j, tile, batch, gains, stretch - 1, start)

        late.set_season(level[j], edit seasons[weekday][j])
        spec next = Tiles { level, trend, seasons, squared_error }
        proof takes_late_start(now, next, j, batch, gains, stretch, start)
      }
    }

    // In a blank lane the trend isn't applied and the miss is 0, so nothing changes.
    for row in start..end {
      spec at_row = Tiles { level, trend, seasons, squared_error }

      invariant at_row.are_at(0, tile, batch, gains, stretch, row)

      (demand, weekday) = (batch.demand[row], batch.weekdays[row])
      for j in 0..tile {
        spec now = Tiles { level, trend, seasons, squared_error }

        invariant now.are_at(0, j, batch, gains, stretch, row + 1)
        invariant now.are_at(j, tile, batch, gains, stretch, row)

        // Indexing by the weekday inside the loop below would keep its rows out of registers.
        var season = seasons[weekday][j]
        for k in 0..width {
          spec part = Tiles { level, trend, seasons, squared_error }

          invariant part.keeps_rest(now, j, weekday)
          invariant every i in 0..k {
            part.row_follows(now, season, j, i, weekday, demand[i], gains.at(j, i))
          }

          invariant every i in k..width {
            identical(level[j][i], now.level[j][i])
              and identical(trend[j][i], now.trend[j][i])
              and identical(season[i], seasons[weekday][j][i])
              and identical(squared_error[j][i], now.squared_error[j][i])
          }

          is_open = demand[k] != blank
          base = if is_open { level[j][k] + trend[j][k] } else { level[j][k] }
          difference = (demand[k] - season[k]) - base
          miss = if is_open { difference } else { 0.0 }
          level[j][k] = base + gains.level[j][k] * miss
          trend[j][k] += gains.trend[j][k] * miss
          season[k] += gains.season[j][k] * miss
          squared_error[j][k] += miss * miss
        }

        seasons[weekday][j] = season
        spec next = Tiles { level, trend, seasons, squared_error }
        proof takes_row(now, next, j, batch, gains, stretch, row)
      }
    }
  }

  proof ends_right(Tiles { level, trend, seasons, squared_error }, batch, gains, target)
  for j in 0..tile {
    season = seasons[target.weekday][j]
    for k in 0..width {
      results.squared_error[j][k] = squared_error[j][k]
      results.units[j][k] = (level[j][k] + target.steps[k] * trend[j][k]) + season[k]
    }
  }
}
