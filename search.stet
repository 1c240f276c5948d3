// Finds each product's best settings. A lane tries its candidates from the lowest floor up, and
// stops when the next floor is above the least error that it has found.
import hint
import masks
import parallel
import ./batch { Batch, width }
import ./floors { Floors }
import ./history { Day, min_scored_days }
import ./lanes { Results, Trials, tile }
import ./smoothing { Gains, Settings }

// A product's best settings. If they all overflowed, squared_error is infinite. It means nothing
// for a product that's too short.
pub data Fit { candidate: Size, squared_error: F32, tomorrow: F32, scored_days: Size }

const no_fit = Fit { candidate: 0, squared_error: F32.infinity(), tomorrow: 0.0, scored_days: 0 }

// Returns each product's best fit, in the order of `histories`.
pub fn best_fits(histories: [List<Day>], candidates: [Settings]) -> List<Fit> {
  gains = candidates.map(smoothing.gains)

  // A batch takes as long as its longest history, so those of like length go together.
  var order = List<Size>.filled_by(histories.size, product => product)
  order.sort_by_int(product => -histories[product].size)
  batch_fits = parallel.map(order.chunks(width).list(), products => {
    fit_batch(Batch(histories, products), gains)
  })

  var fits = List.filled(histories.size, no_fit)
  for place, product in order { fits[product] = batch_fits[place / width][place % width] }
  fits
}

// Up to this many candidates, trying them all takes less time than working out their floors.
const few_candidates = 28

// Candidates are searched this many at a time, so that a position among them fits in a key.
const group_size = 512

// A key has the top bits of a floor, which is thereby rounded down, and below them a position.
// Floats that aren't negative are in the same order as their bits.
type Keys = [u32; width]

const position_bits: u32 = group_size - 1
const no_key = u32.max_value()

simd fn fit_batch(batch: Batch, candidates: [Gains]) -> [Fit; width] {
  var best = [no_fit; width], keys = List<Keys>.filled(min(candidates.size, group_size), [0; width])
  for k in 0..width { best[k].scored_days = batch.scored_days[k] }

  if candidates.size <= few_candidates {
    for position in 0..keys.size { keys[position] = [u32(position); width] }
    search(batch, candidates, 0, keys, edit best)
    return best
  }

  floors = Floors(batch)
  for first in 0..candidates.size by group_size {
    group = candidates[first..min(first + group_size, candidates.size)]
    make_keys(floors, group, edit keys)
    search(batch, group, first, keys[..group.size], edit best)
  }

  best
}

simd fn make_keys(floors: Floors, group: [Gains], edit keys: [Keys]) {
  hint.no_inline()
  floors.each(group, (position, floor) => {
    var row = [u32(0); width]
    for k in 0..width { row[k] = (floor[k].bits() & ~position_bits) | u32(position) }
    keys[position] = row
  })
}

// Tries each candidate in a group that could improve on a lane's best. The group starts at `first`.
simd fn search(batch: Batch, group: [Gains], first: Size, keys: [Keys], edit best: [Fit; width]) {
  var untried = [u32(0); width], trials = Trials {}, results = Results {}
  for _ in 0..group.size by tile {
    next = lowest_keys(keys, untried)
    if masks.bitmask_x16(k => best[k].could_improve(next[0][k])) == 0 { return }

    // A lane that has run out of keys tries the group's last candidate again, which does no harm.
    var positions = [[0; width]; tile]
    for j in 0..tile {
      for k in 0..width {
        positions[j][k] = min(Int(next[j][k] & position_bits), group.size - 1)
        gains = group[positions[j][k]]
        trials.level[j][k] = gains.level
        trials.trend[j][k] = gains.trend
        trials.season[j][k] = gains.season
      }
    }

    lanes.smooth(batch, trials, edit results)
    for k in 0..width {
      for j in 0..tile {
        best[k].consider(
          first + positions[j][k],
          results.squared_error[j][k],
          results.tomorrow[j][k],
        )
      }

      untried[k] = next[tile - 1][k].saturating_add(1)
    }
  }
}

// Returns each lane's lowest keys from `from` up, in order, and then no_key if it has too few.
simd fn lowest_keys(keys: [Keys], from: Keys) -> [Keys; tile] {
  hint.no_inline()
  var lowest = [[no_key; width]; tile]
  for row in keys {
    var key = [u32(0); width]
    for k in 0..width {
      key[k] = if row[k] >= from[k] { row[k] } else { no_key }
    }

    for j in 0..tile {
      for k in 0..width {
        (lowest[j][k], key[k]) = (min(lowest[j][k], key[k]), max(lowest[j][k], key[k]))
      }
    }
  }

  var result = [[no_key; width]; tile]
  for j in 0..tile { result[j] = lowest[j] }
  result
}

// Whether a candidate with this key, or a higher one, might beat or tie this fit and take its
// place. Candidates with floors of 0 are tried in the list's order, so the first perfect fit is
// final.
fn Fit.could_improve(self, key: u32) -> Bool {
  is_wanted = (@scored_days >= min_scored_days) & (@squared_error != 0.0)
  is_wanted & (key & ~position_bits <= @squared_error.bits())
}

// A tie goes to the earlier candidate, and a NaN never wins.
fn Fit.consider(edit self, candidate: Size, squared_error: F32, tomorrow: F32) {
  is_earlier_tie = squared_error == @squared_error and candidate < @candidate
  if squared_error < @squared_error or is_earlier_tie {
    (@candidate, @squared_error, @tomorrow) = (candidate, squared_error, tomorrow)
  }
}
