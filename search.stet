// Finds each product's best settings. A lane tries its candidates from the lowest floor up, and
// stops when the next floor is above the least error that it has found.
import masks
import ./batch { Batch, Row, width }
import ./floors { Floors }
import ./history { min_scored_days }
import ./lanes { Results, Trials, tile }
import ./smoothing { Gains }

// A product's best settings. If they all overflowed, squared_error is infinite. It means nothing
// for a product that's too short.
pub data Fit { candidate: Size, squared_error: F32, tomorrow: F32, scored_days: Size }

const no_fit = Fit { candidate: 0, squared_error: F32.infinity(), tomorrow: 0.0, scored_days: 0 }

// Up to this many candidates, trying them all takes less time than working out their floors.
const few_candidates = 24

// Candidates are searched this many at a time, so that a position among them fits in a key.
const group_size = 512

// A key has the top bits of a floor, which is thereby rounded down, and below them a position.
// Floats that aren't negative are in the same order as their bits.
type Keys = [u32; width]

const position_bits: u32 = group_size - 1
const no_key = u32.max_value()

// Returns each lane's best fit.
pub simd fn best_fits(batch: Batch, candidates: [Gains]) -> [Fit; width] {
  proved require not candidates.is_empty()
  proved require every days in batch.scored_days { 0 <= days <= batch.days }
  claim every k, fit in result {
    fit.candidate < candidates.size and fit.scored_days == batch.scored_days[k]
  }

  var fits = [no_fit; width]
  for k in 0..width { fits[k].scored_days = batch.scored_days[k] }
  if batch.scored_days.all(days => days < min_scored_days) { return fits }

  bounds: Floors? = if candidates.size > few_candidates { Floors(batch) } else { none }
  for first in 0..candidates.size by group_size {
    group = candidates[first..min(first + group_size, candidates.size)]
    var floors = List<Row>.filled(group.size, [0.0; width])
    if bounds is some(each) { each.find(group, edit floors) }

    var best = Best {}
    for k in 0..width {
      // Nothing beats an error of 0, so a lane that's too short has nothing to try.
      is_wanted = fits[k].scored_days >= min_scored_days
      best.squared_error[k] = if is_wanted { fits[k].squared_error } else { 0.0 }
    }

    before = copy best.squared_error
    best.search(batch, group, floors)
    for k in 0..width {
      if best.squared_error[k] == before[k] { continue }
      fits[k].candidate = first + best.position[k]
      (fits[k].squared_error, fits[k].tomorrow) = (best.squared_error[k], best.tomorrow[k])
    }
  }

  fits
}

// Each lane's best settings so far, in a group.
type Best {
  squared_error: Row = [0.0; width],
  tomorrow: Row = [0.0; width],
  position: [u32; width] = [0; width],
}

// Tries each candidate in a group that could beat or tie a lane's best.
simd fn Best.search(edit self, batch: Batch, group: [Gains], floors: [Row]) {
  require 0 < floors.size <= group_size, group.size == floors.size
  proved require every position in @position { position < group.size }
  claim every position in @position { position < group.size }

  var keys = List<Keys>.filled(floors.size, [0; width])
  for position, floor in floors {
    var row = [u32(0); width]
    for k in 0..width { row[k] = (floor[k].bits() & ~position_bits) | u32(position) }
    keys[position] = row
  }

  var from = [u32(0); width], trials = Trials {}, results = Results {}
  var next = [[no_key; width]; tile], positions = [[u32(0); width]; tile]
  for _ in 0..floors.size by tile {
    keys.truncate(select(edit keys, from, @key_limits(), edit next))
    if keys.is_empty() { return }

    // A lane that has run out of keys tries the group's last candidate, which does no harm.
    for j in 0..tile {
      for k in 0..width {
        positions[j][k] = min(next[j][k] & position_bits, u32(floors.size - 1))
      }
    }

    load_trials(group, positions, edit trials)
    lanes.smooth(batch, trials, edit results)
    for j in 0..tile {
      @consider(positions[j], results.squared_error[j], results.tomorrow[j])
    }

    for k in 0..width { from[k] = min(next[tile - 1][k], no_key - 1) + 1 }
  }
}

// Only keys below these can improve on the best. Candidates with floors of 0 are tried in the
// list's order, so the first perfect fit is final.
inline fn Best.key_limits(self) -> Keys {
  var limits = [u32(0); width]
  for k in 0..width {
    above = (@squared_error[k].bits() | position_bits) + 1
    limits[k] = if @squared_error[k] == 0.0 { 0 } else { above }
  }

  limits
}

// A tie goes to the earlier candidate, and a NaN never wins.
inline fn Best.consider(edit self, position: [u32; width], squared_error: Row, tomorrow: Row) {
  for k in 0..width {
    (error, at, units) = (@squared_error[k], @position[k], @tomorrow[k])
    is_better = (squared_error[k] < error) | ((squared_error[k] == error) & (position[k] < at))
    (new_error, new_at, new_units) = (squared_error[k], position[k], tomorrow[k])
    @squared_error[k] = if is_better { new_error } else { error }
    @position[k] = if is_better { new_at } else { at }
    @tomorrow[k] = if is_better { new_units } else { units }
  }
}

fn load_trials(group: [Gains], positions: [[u32; width]; tile], edit trials: Trials) {
  proved require every row in positions {
    every position in row { position < group.size }
  }

  for j in 0..tile {
    for k in 0..width {
      gains = group[positions[j][k]]
      trials.level[j][k] = gains.level
      trials.trend[j][k] = gains.trend
      trials.season[j][k] = gains.season
    }
  }
}

// Sets `next` to each lane's lowest keys in from..limit, in order, and then no_key if it has too
// few. Moves the rows that have a key in range to the front, and returns how many there are.
simd fn select(edit keys: [Keys], from: Keys, limits: Keys, edit next: [Keys; tile]) -> Size {
  var lowest = [[no_key; width]; tile], kept: Size = 0
  for at in 0..keys.size {
    var key = [u32(0); width]
    for k in 0..width {
      each = keys[at][k]
      key[k] = if (each >= from[k]) & (each < limits[k]) { each } else { no_key }
    }

    keys[kept] = key
    kept += Int(masks.bitmask_x16(k => key[k] != no_key) != 0)
    for j in 0..tile {
      for k in 0..width {
        (lowest[j][k], key[k]) = (min(lowest[j][k], key[k]), max(lowest[j][k], key[k]))
      }
    }
  }

  for j in 0..tile { next[j] = lowest[j] }
  kept
}
