// Finds each product's best settings. A lane tries its candidates from the lowest floor up, and
// stops when the next floor is above the least error that it has found.
part proofs/search

import masks
import ./batch { Batch, Row, width }
import ./floors { Floors, are_floors, is_floor }
import ./history { min_scored_days }
import ./lanes { Results, Target, Trials, error_of, tile, units_of }
import ./smoothing { Gains }

// A product's best settings. If they all overflowed, squared_error is infinite. It means nothing
// for a product that's too short.
pub data Fit { candidate: Size, squared_error: F32, units: F32, scored_days: Size }

const no_fit = Fit { candidate: 0, squared_error: F32.infinity(), units: 0.0, scored_days: 0 }

// Up to this many candidates, trying them all takes less time than working out their floors.
const few_candidates = 24

// Candidates are searched this many at a time, so that a position among them fits in a key.
const group_size = 512

// A key has the top bits of a floor, which is thereby rounded down, and below them a position.
// Floats that aren't negative are in the same order as their bits.
type Keys = [u32; width]

const position_bits: u32 = group_size - 1
const no_key = u32.max_value()

// The floors that `best_fits` goes by for a candidate.
pub spec fn floor_of(batch: Batch, candidates: [Gains], at: Int) -> Row {
  opaque

  require 0 <= at < candidates.size

  if candidates.size <= few_candidates { return [0.0; width] }
  first = at - at % group_size
  Floors(batch).find(candidates[first..min(first + group_size, candidates.size)])[at % group_size]
}

// The fit is lane k's own with its candidate, and none of the first `count` beats it, unless that
// one's floor is too high.
pub spec fn Fit.is_best(
  self,
  batch: Batch,
  k: Int,
  candidates: [Gains],
  count: Int,
  target: Target,
) -> Bool {
  opaque

  require 0 <= k < width, count <= candidates.size

  gains = candidates.get(@candidate) else return false
  is_real = identical(@squared_error, error_of(batch, k, gains))
    and identical(@units, units_of(batch, k, gains, target))
  @squared_error >= 0.0 and (is_real or not @squared_error.is_finite()) and every at in 0..count {
    (error, floor) = (error_of(batch, k, candidates[at]), floor_of(batch, candidates, at)[k])
    is_settled(error, floor, at, @squared_error, @candidate)
  }
}

// Returns each lane's best fit. The target only affects its units.
pub simd fn best_fits(batch: Batch, candidates: [Gains], target: Target) -> [Fit; width] {
  proved require not candidates.is_empty()
  proved require every days in batch.scored_days { 0 <= days <= batch.days }
  claim every k, fit in result {
    fit.candidate < candidates.size and fit.scored_days == batch.scored_days[k]
  }

  claim every k, fit in result {
    fit.scored_days < 7 or fit.is_best(batch, k, candidates, candidates.size, target)
  }

  var fits = [no_fit; width]
  for k in 0..width { fits[k].scored_days = batch.scored_days[k] }
  if batch.scored_days.all(days => days < min_scored_days) { return fits }

  bounds: Floors? = if candidates.size > few_candidates { Floors(batch) } else { none }
  spec var done = 0
  for first in 0..candidates.size by group_size {
    invariant done == min(first, candidates.size)
    invariant every k, fit in fits {
      fit.candidate < max(1, done)
        and fit.scored_days == batch.scored_days[k]
        and fit.squared_error >= 0.0
    }

    invariant every k, fit in fits {
      fit.scored_days < 7 or fit.is_best(batch, k, candidates, done, target)
    }

    group = candidates[first..min(first + group_size, candidates.size)]
    spec done = first + group.size
    floors = if bounds is some(each) {
      each.find(group)
    } else {
      List<Row>.filled(group.size, [0.0; width])
    }

    prove every at, row in floors { identical(row, floor_of(batch, candidates, first + at)) } by {
      prove (first + at) % group_size == at
    }

    var best = Best {}
    for k in 0..width {
      // Nothing beats an error of 0, so a lane that's too short has nothing to try.
      is_wanted = fits[k].scored_days >= min_scored_days
      best.squared_error[k] = if is_wanted { fits[k].squared_error } else { 0.0 }
    }

    before = copy best.squared_error
    best.search(batch, group, floors, target)
    spec was = fits
    for k in 0..width {
      if best.squared_error[k] == before[k] { continue }
      fits[k].candidate = first + best.position[k]
      (fits[k].squared_error, fits[k].units) = (best.squared_error[k], best.units[k])
    }

    prove every k in 0..width {
      best.position[k] < group.size and best.squared_error[k] >= 0.0
    }

    prove every k, fit in fits {
      fit.scored_days < 7 or fit.is_best(batch, k, candidates, done, target)
    } by {
      if fit.scored_days >= 7 {
        one_more_group(was[k], fit, best, k, first, batch, candidates, group, floors, target)
      }
    }
  }

  fits
}

// Each lane's best settings so far, in a group.
type Best {
  squared_error: Row = [0.0; width],
  units: Row = [0.0; width],
  position: [u32; width] = [0; width],
}

// Tries each candidate in a group that could beat or tie a lane's best.
simd fn Best.search(edit self, batch: Batch, group: [Gains], floors: [Row], target: Target) {
  require 0 < floors.size <= group_size, group.size == floors.size
  spec job = Job { batch, group, floors, target }
  spec starts = old @squared_error
  proved require are_floors(floors)
  proved require every k in 0..width { @position[k] == 0 and @squared_error[k] >= 0.0 }
  claim every k in 0..width { @is_real(k, starts[k], batch, group, target) }
  claim every k in 0..width {
    every at in 0..group.size { @settles(k, at, job) }
  }

  var keys = List<Keys>.filled(floors.size, [0; width])
  for position, floor in floors {
    invariant every at in 0..position {
      every k in 0..width { keys[at][k] == key_of(floors[at][k], at) }
    }

    var row = [u32(0); width]
    for k in 0..width { row[k] = (floor[k].bits() & ~position_bits) | u32(position) }
    keys[position] = row
  }

  prove every k in 0..width { @has_lost_none(k, keys, 0, job) } by {
    has_all_keys(self, k, keys, job)
  }

  var from = [u32(0); width], trials = Trials {}, results = Results {}
  var next = [[no_key; width]; tile], positions = [[u32(0); width]; tile]

  // Each round raises every lane's `from`, so the keys run out before the rounds do.
  for _round in 0..Int(no_key) {
    invariant every k in 0..width { @is_real(k, starts[k], batch, group, target) }
    invariant every k in 0..width { @has_lost_none(k, keys, from[k], job) }
    invariant every k in 0..width { @position[k] <= from[k] and _round <= from[k] }

    spec was = self
    spec old_keys = keys
    limits = @key_limits()
    count = select(edit keys, from, limits, edit next)
    spec moved = keys
    keys.truncate(count)
    proof keeps_keys(moved, count, keys, count)
    prove every k in 0..width {
      selects(old_keys, keys, keys.size, k, from[k], limits[k], next)
    }

    if keys.is_empty() {
      prove every k in 0..width {
        every at in 0..group.size { @settles(k, at, job) }
      } by {
        one_round(was, was, k, starts[k], old_keys, keys, from[k], limits[k], next, job)
        ends_settled(was, k, keys, min(next[3][k], no_key - 1) + 1, job)
      }

      return
    }

    // A lane that has run out of keys tries the group's last candidate, which does no harm.
    for j in 0..tile {
      for k in 0..width {
        positions[j][k] = min(next[j][k] & position_bits, u32(floors.size - 1))
      }
    }

    prove every j in 0..tile {
      every k in 0..width {
        positions[j][k] == min(next[j][k] & position_bits, group.size - 1)
      }
    }

    load_trials(group, positions, edit trials)
    lanes.smooth(batch, trials, target, edit results)
    for j in 0..tile {
      invariant every k in 0..width { @is_real(k, starts[k], batch, group, target) }
      invariant every k in 0..width {
        @matches(k, was.squared_error[k], was.position[k]) and @position[k] <= next[3][k]
      }

      invariant every i in 0..j {
        every k in 0..width { @matches(k, results.squared_error[i][k], positions[i][k]) }
      }

      spec before = self
      @consider(positions[j], results.squared_error[j], results.units[j])
      prove every k in 0..width { @is_real(k, starts[k], batch, group, target) } by {
        lanes.error_is_not_negative(batch, k, group[positions[j][k]])
        prove before.is_real(k, starts[k], batch, group, target)
      }
    }

    prove every k in 0..width {
      @has_lost_none(k, keys, min(next[3][k], no_key - 1) + 1, job)
    } by {
      one_round(was, self, k, starts[k], old_keys, keys, from[k], limits[k], next, job)
    }

    for k in 0..width { from[k] = min(next[tile - 1][k], no_key - 1) + 1 }
  }

  prove every k in 0..width {
    every at in 0..group.size { @settles(k, at, job) }
  } by {
    ends_settled(self, k, keys, from[k], job)
  }
}

// Only keys below these can improve on the best. Candidates with floors of 0 are tried in the
// list's order, so the first perfect fit is final.
inline fn Best.key_limits(self) -> Keys {
  proved require every error in @squared_error { error >= 0.0 }
  claim every k in 0..width { result[k] == limit_of(@squared_error[k]) }

  var limits = [u32(0); width]
  for k in 0..width {
    above = (@squared_error[k].bits() | position_bits) + 1
    limits[k] = if @squared_error[k] == 0.0 { 0 } else { above }
  }

  limits
}

// A tie goes to the earlier candidate, and a NaN never wins.
inline fn Best.consider(edit self, position: [u32; width], squared_error: Row, units: Row) {
  claim every k in 0..width {
    was = old self
    error = was.squared_error[k]
    if squared_error[k] < error or (squared_error[k] == error and position[k] < was.position[k]) {
      identical(@squared_error[k], squared_error[k])
        and @position[k] == position[k]
        and identical(@units[k], units[k])
    } else {
      identical(@squared_error[k], error)
        and @position[k] == was.position[k]
        and identical(@units[k], was.units[k])
    }
  }

  for k in 0..width {
    (error, at, kept) = (@squared_error[k], @position[k], @units[k])
    is_better = (squared_error[k] < error) | ((squared_error[k] == error) & (position[k] < at))
    (new_error, new_at, new_units) = (squared_error[k], position[k], units[k])
    @squared_error[k] = if is_better { new_error } else { error }
    @position[k] = if is_better { new_at } else { at }
    @units[k] = if is_better { new_units } else { kept }
  }
}

fn load_trials(group: [Gains], positions: [[u32; width]; tile], edit trials: Trials) {
  proved require every row in positions {
    every position in row { position < group.size }
  }

  claim every j in 0..tile {
    every k in 0..width { identical(trials.at(j, k), group[positions[j][k]]) }
  }

  for j in 0..tile {
    for k in 0..width {
      gains = group[positions[j][k]]
      trials.level[j][k] = gains.level
      trials.trend[j][k] = gains.trend
      trials.season[j][k] = gains.season
    }
  }
}

// Sets `next` to each lane's lowest keys in from..limit, in order, and then no_key if it has too
// few. Moves the rows that have a key in range to the front, and returns how many there are.
simd fn select(edit keys: [Keys], from: Keys, limits: Keys, edit next: [Keys; tile]) -> Size {
  claim result <= keys.size and are_in_order(next, from)
  claim every k in 0..width { selects(old keys, keys, result, k, from[k], limits[k], next) }
  claim result == 0 or any k in 0..width { from[k] < limits[k] }

  var lowest = [[no_key; width]; tile], kept: Size = 0
  for at in 0..keys.size {
    invariant kept <= at and are_in_order(lowest, from)
    invariant every later in at..keys.size { keys[later] == (old keys)[later] }
    invariant every k in 0..width {
      every done in 0..at {
        each = (old keys)[done][k]
        if from[k] <= each < limits[k] {
          has_key(keys, kept, k, each) and accounts_for(lowest, k, each)
        }
      }
    }

    var key = [u32(0); width]
    for k in 0..width {
      each = keys[at][k]
      key[k] = if (each >= from[k]) & (each < limits[k]) { each } else { no_key }
    }

    keys[kept] = key
    kept += Int(masks.bitmask_x16(k => key[k] != no_key) != 0)

    insert(key, edit lowest, proof_only(from))
  }

  for j in 0..tile { next[j] = lowest[j] }
  kept
}

// Puts each lane's key in its place among the lowest, and drops the highest.
inline fn insert(new: Keys, edit lowest: [Keys; tile], from: ProofOnly<Keys>) {
  proved require are_in_order(lowest, from) and every k in 0..width { new[k] >= from[k] }
  claim are_in_order(lowest, from)
  claim every k in 0..width { accounts_for(lowest, k, new[k]) }
  claim every k in 0..width {
    every key: u32 {
      if accounts_for(old lowest, k, key) { accounts_for(lowest, k, key) }
    }
  }

  var key = new
  for j in 0..tile {
    for k in 0..width {
      (lowest[j][k], key[k]) = (min(lowest[j][k], key[k]), max(lowest[j][k], key[k]))
    }
  }
}
