// The terms and the steps of the proof that the search misses nothing but what a floor hides.
part of search

// The search has no need to try this candidate, or to try it again. Either it doesn't beat the best
// so far, or its floor was too high. No floor hides a candidate until some error is finite.
pub spec fn is_settled(error: F32, floor: F32, at: Int, least: F32, chosen: Int) -> Bool {
  if not least.is_finite() { return not (error < least) }
  error < floor or not (error < least or (error == least and at < chosen))
}

// What a search of one group is given.
spec data Job { batch: Batch, group: List<Gains>, floors: List<Row>, target: Target }

spec fn key_of(floor: F32, position: Int) -> u32 {
  opaque

  require 0 <= position < group_size

  (floor.bits() & ~position_bits) | u32(position)
}

spec fn limit_of(least: F32) -> Int {
  opaque
  if least == 0.0 { 0 } else { (least.bits() | position_bits) + 1 }
}

spec fn has_key(keys: [Keys], count: Int, k: Int, key: u32) -> Bool {
  opaque

  require count <= keys.size, 0 <= k < width

  any at in 0..count { keys[at][k] == key }
}

spec fn are_in_order(lowest: [Keys; tile], from: Keys) -> Bool {
  every k in 0..width {
    from[k] <= lowest[0][k] <= lowest[1][k] <= lowest[2][k] <= lowest[3][k]
  }
}

// A key is among a lane's lowest, or is above them all.
spec fn accounts_for(lowest: [Keys; tile], k: Int, key: u32) -> Bool {
  require 0 <= k < width

  key >= lowest[3][k] or key == lowest[0][k] or key == lowest[1][k] or key == lowest[2][k]
}

// Lane k's best is still `start`, or it's a better result that a candidate really has.
spec fn Best.is_real(
  self,
  k: Int,
  start: F32,
  batch: Batch,
  group: [Gains],
  target: Target,
) -> Bool {
  opaque

  require 0 <= k < width

  (error, at) = (@squared_error[k], @position[k])
  error >= 0.0
    and at < group.size
    and if error < start {
      identical(error, error_of(batch, k, group[at]))
        and identical(@units[k], units_of(batch, k, group[at], target))
    } else {
      error == start and at == 0
    }
}

spec fn Best.settles(self, k: Int, at: Int, job: Job) -> Bool {
  opaque

  require 0 <= k < width, 0 <= at < job.group.size, job.group.size == job.floors.size

  is_settled(
    error_of(job.batch, k, job.group[at]),
    job.floors[at][k],
    at,
    @squared_error[k],
    @position[k],
  )
}

// Lane k's best is no worse than this error at this position.
spec fn Best.matches(self, k: Int, error: F32, at: Int) -> Bool {
  require 0 <= k < width

  not @squared_error[k].is_nan()
    and not (error < @squared_error[k] or (error == @squared_error[k] and at < @position[k]))
}

// Each candidate is settled, or its key is still to come.
spec fn Best.has_lost_none(self, k: Int, keys: [Keys], from: u32, job: Job) -> Bool {
  opaque

  require 0 <= k < width, job.group.size == job.floors.size <= group_size

  every at in 0..job.group.size {
    key = key_of(job.floors[at][k], at)
    @settles(k, at, job) or (key >= from and has_key(keys, keys.size, k, key))
  }
}

// What `select` does in one lane.
spec fn selects(
  was: [Keys],
  keys: [Keys],
  count: Int,
  k: Int,
  from: u32,
  limit: u32,
  next: [Keys; tile],
) -> Bool {
  opaque

  require 0 <= k < width, count <= keys.size

  every row in was {
    if from <= row[k] < limit {
      has_key(keys, count, k, row[k]) and accounts_for(next, k, row[k])
    }
  }
}

proof fn key_has_position(floor: F32, at: Int) {
  require 0 <= at < group_size
  claim key_of(floor, at) & position_bits == at
}

// A key is only dropped if its candidate is settled.
proof fn dropped_is_settled(error: F32, floor: F32, at: Int, least: F32, chosen: Int) {
  require 0 <= at < group_size, is_floor(floor), least >= 0.0, not (error < 0.0)
  require key_of(floor, at) >= limit_of(least), key_of(floor, at) >= chosen
  claim is_settled(error, floor, at, least, chosen)
}

// One round of one lane: after `select`, each unsettled candidate is still to come or is next.
proof fn one_round(
  was: Best,
  now: Best,
  k: Int,
  start: F32,
  old_keys: [Keys],
  keys: [Keys],
  from: u32,
  limit: u32,
  next: [Keys; tile],
  job: Job,
) {
  require 0 <= k < width,
    0 < job.group.size,
    job.group.size == job.floors.size <= group_size,
    are_floors(job.floors)
  require was.is_real(k, start, job.batch, job.group, job.target),
    now.is_real(k, start, job.batch, job.group, job.target)
  require was.has_lost_none(k, old_keys, from, job), was.position[k] <= from
  require limit == limit_of(was.squared_error[k]),
    selects(old_keys, keys, keys.size, k, from, limit, next)
  require now.matches(k, was.squared_error[k], was.position[k])
  require keys.is_empty() or every j in 0..tile {
    at = min(next[j][k] & position_bits, job.group.size - 1)
    now.matches(k, error_of(job.batch, k, job.group[at]), at)
  }

  claim now.has_lost_none(k, keys, min(next[3][k], no_key - 1) + 1, job)

  prove every at in 0..job.group.size {
    key = key_of(job.floors[at][k], at)
    now.settles(k, at, job) or (key > next[3][k] and has_key(keys, keys.size, k, key))
  } by {
    spec error = error_of(job.batch, k, job.group[at])
    spec floor = job.floors[at][k]
    spec own = key_of(floor, at)
    prove was.squared_error[k] >= 0.0 and now.squared_error[k] >= 0.0
    if not was.settles(k, at, job) {
      prove own >= from and has_key(old_keys, old_keys.size, k, own)
      lanes.error_is_not_negative(job.batch, k, job.group[at])
      if own >= limit {
        dropped_is_settled(error, floor, at, was.squared_error[k], was.position[k])
      }

      prove own < limit
      prove has_key(keys, keys.size, k, own) and accounts_for(next, k, own)
      prove not keys.is_empty()
      key_has_position(floor, at)
    }
  }
}

proof fn has_all_keys(best: Best, k: Int, keys: [Keys], job: Job) {
  require 0 <= k < width,
    keys.size == job.group.size,
    job.group.size == job.floors.size <= group_size
  require every at in 0..keys.size { keys[at][k] == key_of(job.floors[at][k], at) }
  claim best.has_lost_none(k, keys, 0, job)
}

proof fn ends_settled(best: Best, k: Int, keys: [Keys], from: u32, job: Job) {
  require keys.is_empty() or from == no_key, are_floors(job.floors)
  require 0 <= k < width, job.group.size == job.floors.size <= group_size
  require best.has_lost_none(k, keys, from, job)
  claim every at in 0..job.group.size { best.settles(k, at, job) }
}

proof fn keeps_keys(was: [Keys], count: Int, now: [Keys], more: Int) {
  require 0 <= count <= more <= now.size, count <= was.size
  require every at in 0..count { now[at] == was[at] }
  claim every k in 0..width {
    every key: u32 {
      if has_key(was, count, k, key) { has_key(now, more, k, key) }
    }
  }
}

// The fit is a group's best if that improved on it.
spec fn Fit.takes(self, was: Fit, best: Best, k: Int, before: F32, first: Int) -> Bool {
  require 0 <= k < width

  if best.squared_error[k] == before { return identical(self, was) }
  @candidate == first + best.position[k]
    and identical(@squared_error, best.squared_error[k])
    and identical(@units, best.units[k])
    and @scored_days == was.scored_days
}

proof fn one_more_group(
  was: Fit,
  now: Fit,
  best: Best,
  k: Int,
  first: Int,
  batch: Batch,
  candidates: [Gains],
  group: [Gains],
  floors: [Row],
  target: Target,
) {
  require 0 <= k < width,
    0 <= first,
    first + group.size <= candidates.size,
    group.size == floors.size
  require every at in 0..group.size {
    identical(group[at], candidates[first + at])
      and identical(floors[at], floor_of(batch, candidates, first + at))
  }

  require was.is_best(batch, k, candidates, first, target), was.candidate <= first
  require best.is_real(k, was.squared_error, batch, group, target)
  require every at in 0..group.size { best.settles(k, at, Job { batch, group, floors, target }) }
  require now.takes(was, best, k, was.squared_error, first)
  claim now.is_best(batch, k, candidates, first + group.size, target)

  prove every at in 0..first + group.size {
    is_settled(
      error_of(batch, k, candidates[at]),
      floor_of(batch, candidates, at)[k],
      at,
      now.squared_error,
      now.candidate,
    )
  }
}
