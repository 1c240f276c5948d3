// Fits Holt-Winters to a batch of products at once, with a different product in each lane.
//
// A lane has to give the plain version's answer to the last bit, so it does the same float
// operations in the same order. Don't regroup a sum here or fuse a multiply with an add.
import parallel
import ./batch { Batch, Row, no_sales, width }
import ./history { Day, week }
import ./smoothing { Settings }

// How many settings go through the days together. Each day depends on the one before, so with
// fewer the processor would wait for its own results, and with more it runs out of registers.
const tile = 4

// A product's best settings. If they all overflowed, squared_error is infinite.
pub data Fit { candidate: Size, squared_error: F32, tomorrow: F32, scored_days: Size }

const no_fit = Fit { candidate: 0, squared_error: F32.infinity(), tomorrow: 0.0, scored_days: 0 }

// What a tile of settings made of a batch.
type Trials { squared_error: [Row; tile], tomorrow: [Row; tile] }

// Returns each product's best fit, in the order of `histories`.
pub fn best_fits(histories: [List<Day>], candidates: [Settings]) -> List<Fit> {
  require not candidates.is_empty()

  // A batch takes as long as its longest history, so those of like length go together.
  var order = List<Size>.filled_by(histories.size, product => product)
  order.sort_by_int(product => histories[product].size)
  batch_fits = parallel.map(order.chunks(width).list(), products => {
    fit_batch(Batch(histories, products), candidates)
  })

  var fits = List.filled(histories.size, no_fit)
  for place, product in order { fits[product] = batch_fits[place / width][place % width] }
  fits
}

fn fit_batch(batch: Batch, candidates: [Settings]) -> [Fit; width] {
  require not candidates.is_empty()

  var best = [no_fit; width]
  for first in 0..candidates.size by tile {
    // The last tile may have spare places, whose results are ignored.
    count = min(tile, candidates.size - first)
    var settings = [candidates[first]; tile]
    for j in 1..count { settings[j] = candidates[first + j] }

    trials = smooth(batch, settings)
    for j in 0..count {
      for k in 0..width {
        // A tie keeps the earlier settings, and a NaN never wins.
        squared_error = trials.squared_error[j][k]
        if squared_error < best[k].squared_error {
          best[k] = Fit {
            candidate: first + j,
            squared_error,
            tomorrow: trials.tomorrow[j][k],
            scored_days: batch.scored_days[k],
          }
        }
      }
    }
  }

  best
}

// The hot loop. Throughout, j picks the settings and k the lane.
simd fn smooth(batch: Batch, settings: [Settings; tile]) -> Trials {
  // The share of a miss that goes into each estimate.
  var level_gain = [F32(0); tile], trend_gain = [F32(0); tile], season_gain = [F32(0); tile]
  for j in 0..tile {
    level_gain[j] = settings[j].level
    trend_gain[j] = settings[j].level * settings[j].trend
    season_gain[j] = (1.0 - settings[j].level) * settings[j].season
  }

  zeros = [[F32(0); width]; tile]
  var level = copy zeros, trend = copy zeros, squared_error = copy zeros
  var seasons = [zeros; week], late: Size = 0
  for weekday in 0..week {
    for j in 0..tile { seasons[weekday][j] = batch.first_seasons[weekday] }
  }

  for row, sales in batch.sales {
    weekday = batch.weekdays[row]

    // Indexing by the weekday inside the loops below would keep their rows out of registers.
    var season = seasons[weekday]

    // A weekday's first sales only set its season.
    if late < batch.late_starts.size and batch.late_starts[late].row == row {
      firsts = batch.late_starts[late].sales
      late += 1
      for j in 0..tile {
        for k in 0..width {
          (start, kept) = (firsts[k] - level[j][k], season[j][k])
          season[j][k] = if firsts[k] != no_sales { start } else { kept }
        }
      }
    }

    // In a lane with no sales the trend isn't applied and the miss is 0, so nothing changes.
    for j in 0..tile {
      for k in 0..width {
        is_open = sales[k] != no_sales
        base = if is_open { level[j][k] + trend[j][k] } else { level[j][k] }
        difference = (sales[k] - season[j][k]) - base
        miss = if is_open { difference } else { 0.0 }
        level[j][k] = base + level_gain[j] * miss
        trend[j][k] += trend_gain[j] * miss
        season[j][k] += season_gain[j] * miss
        squared_error[j][k] += miss * miss
      }
    }

    seasons[weekday] = season
  }

  var tomorrow = zeros
  for j in 0..tile {
    for k in 0..width {
      tomorrow[j][k] = (level[j][k] + trend[j][k]) + seasons[batch.days % week][j][k]
    }
  }

  Trials { squared_error, tomorrow }
}
