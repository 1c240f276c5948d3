// One lane of `smooth`, and the proof that it follows the model.
part of lanes

spec data Lane { level: F32, trend: F32, seasons: [F32; week], squared_error: F32 }

spec fn Lane.after_row(self, weekday: Weekday, demand: F32, gains: Gains) -> Lane {
  is_open = demand != blank
  base = if is_open { @level + @trend } else { @level }
  miss = if is_open { (demand - @seasons[weekday]) - base } else { 0.0 }
  var next = self
  next.level = base + gains.level * miss
  next.trend = @trend + gains.trend * miss
  next.seasons[weekday] = @seasons[weekday] + gains.season * miss
  next.squared_error = @squared_error + miss * miss
  next
}

spec fn Lane.after_late_start(self, weekday: Weekday, demand: F32) -> Lane {
  var next = self
  if demand != blank { next.seasons[weekday] = demand - @level }
  next
}

// Lane k, after a number of late starts and of rows.
spec fn lane(batch: Batch, k: Int, gains: Gains, starts: Int, rows: Int) -> Lane {
  opaque

  require 0 <= k < width, 0 <= starts <= batch.late_starts.size, 0 <= rows <= batch.demand.size
  decreases starts + rows

  if starts > 0 and rows <= batch.late_starts[starts - 1].row {
    late = batch.late_starts[starts - 1]
    return lane(batch, k, gains, starts - 1, rows)
      .after_late_start(batch.weekdays[late.row], late.demand[k])
  }

  if rows > 0 {
    before = lane(batch, k, gains, starts, rows - 1)
    return before.after_row(batch.weekdays[rows - 1], batch.demand[rows - 1][k], gains)
  }

  first = batch.first_seasons
  seasons = [
    first[0][k],
    first[1][k],
    first[2][k],
    first[3][k],
    first[4][k],
    first[5][k],
    first[6][k],
  ]
  Lane { level: 0.0, trend: 0.0, seasons, squared_error: 0.0 }
}

pub spec fn Trials.at(self, j: Int, k: Int) -> Gains {
  require 0 <= j < tile, 0 <= k < width

  Gains { level: @level[j][k], trend: @trend[j][k], season: @season[j][k] }
}

// What lane k ends with.
pub spec fn error_of(batch: Batch, k: Int, gains: Gains) -> F32 {
  opaque

  require 0 <= k < width

  lane(batch, k, gains, batch.late_starts.size, batch.demand.size).squared_error
}

pub spec fn units_of(batch: Batch, k: Int, gains: Gains, target: Target) -> F32 {
  opaque

  require 0 <= k < width

  end = lane(batch, k, gains, batch.late_starts.size, batch.demand.size)
  (end.level + target.steps[k] * end.trend) + end.seasons[target.weekday]
}

// The variables of `smooth`.
spec data Tiles { level: Tile, trend: Tile, seasons: [Tile; week], squared_error: Tile }

spec fn Tiles.has(self, j: Int, k: Int, each: Lane) -> Bool {
  require 0 <= j < tile, 0 <= k < width

  identical(@level[j][k], each.level)
    and identical(@trend[j][k], each.trend)
    and identical(@squared_error[j][k], each.squared_error)
    and every weekday in 0..week { identical(@seasons[weekday][j][k], each.seasons[weekday]) }
}

// The tile's rows in from..to have had these many late starts and rows.
spec fn Tiles.are_at(
  self,
  from: Int,
  to: Int,
  batch: Batch,
  gains: Trials,
  starts: Int,
  rows: Int,
) -> Bool {
  require 0 <= from,
    to <= tile,
    0 <= starts <= batch.late_starts.size,
    0 <= rows <= batch.demand.size

  every j in from..to {
    every k in 0..width { @has(j, k, lane(batch, k, gains.at(j, k), starts, rows)) }
  }
}

// Only the tile's row j has changed, and of its seasons only one.
spec fn Tiles.keeps_rest(self, was: Tiles, j: Int, weekday: Int) -> Bool {
  (every i in 0..tile {
    i == j
      or (identical(@level[i], was.level[i])
        and identical(@trend[i], was.trend[i])
        and identical(@squared_error[i], was.squared_error[i]))
  })
    and every day in 0..week {
      every i in 0..tile {
        (i == j and day == weekday) or identical(@seasons[day][i], was.seasons[day][i])
      }
    }
}

spec fn Tiles.row_follows(
  self,
  was: Tiles,
  season: Row,
  j: Int,
  k: Int,
  weekday: Weekday,
  demand: F32,
  gains: Gains,
) -> Bool {
  require 0 <= j < tile, 0 <= k < width

  is_open = demand != blank
  base = if is_open { was.level[j][k] + was.trend[j][k] } else { was.level[j][k] }
  miss = if is_open { (demand - was.seasons[weekday][j][k]) - base } else { 0.0 }
  identical(@level[j][k], base + gains.level * miss)
    and identical(@trend[j][k], was.trend[j][k] + gains.trend * miss)
    and identical(season[k], was.seasons[weekday][j][k] + gains.season * miss)
    and identical(@squared_error[j][k], was.squared_error[j][k] + miss * miss)
}

proof fn starts_right(tiles: Tiles, batch: Batch, gains: Trials) {
  require identical(tiles.level, zeros),
    identical(tiles.trend, zeros),
    identical(tiles.squared_error, zeros)
  require every weekday in 0..week {
    every j in 0..tile {
      identical(tiles.seasons[weekday][j], batch.first_seasons[weekday])
    }
  }

  claim tiles.are_at(0, tile, batch, gains, 0, 0)
}

proof fn takes_late_start(
  was: Tiles,
  now: Tiles,
  j: Int,
  batch: Batch,
  gains: Trials,
  starts: Int,
  row: Int,
) {
  require 0 <= j < tile,
    0 < starts <= batch.late_starts.size,
    row == batch.late_starts[starts - 1].row

  spec weekday = batch.weekdays[row]
  spec demand = batch.late_starts[starts - 1].demand

  require was.are_at(0, j, batch, gains, starts, row),
    was.are_at(j, tile, batch, gains, starts - 1, row)
  require identical(now.level, was.level),
    identical(now.trend, was.trend),
    identical(now.squared_error, was.squared_error)
  require now.keeps_rest(was, j, weekday)
  require every k in 0..width {
    identical(
      now.seasons[weekday][j][k],
      if demand[k] != blank { demand[k] - was.level[j][k] } else { was.seasons[weekday][j][k] },
    )
  }

  claim now.are_at(0, j + 1, batch, gains, starts, row)
  claim now.are_at(j + 1, tile, batch, gains, starts - 1, row)
}

proof fn takes_row(
  was: Tiles,
  now: Tiles,
  j: Int,
  batch: Batch,
  gains: Trials,
  starts: Int,
  row: Int,
) {
  require 0 <= j < tile, 0 <= starts <= batch.late_starts.size, 0 <= row < batch.demand.size
  require starts == 0 or batch.late_starts[starts - 1].row <= row

  spec weekday = batch.weekdays[row]

  require was.are_at(0, j, batch, gains, starts, row + 1),
    was.are_at(j, tile, batch, gains, starts, row)
  require now.keeps_rest(was, j, weekday)
  require every k in 0..width {
    now.row_follows(
      was,
      now.seasons[weekday][j],
      j,
      k,
      weekday,
      batch.demand[row][k],
      gains.at(j, k),
    )
  }

  claim now.are_at(0, j + 1, batch, gains, starts, row + 1)
  claim now.are_at(j + 1, tile, batch, gains, starts, row)
}

proof fn ends_right(tiles: Tiles, batch: Batch, gains: Trials, target: Target) {
  require tiles.are_at(0, tile, batch, gains, batch.late_starts.size, batch.demand.size)
  claim every j in 0..tile {
    every k in 0..width {
      season = tiles.seasons[target.weekday][j][k]
      units = (tiles.level[j][k] + target.steps[k] * tiles.trend[j][k]) + season
      identical(tiles.squared_error[j][k], error_of(batch, k, gains.at(j, k)))
        and identical(units, units_of(batch, k, gains.at(j, k), target))
    }
  }
}

proof fn stays_not_negative(batch: Batch, k: Int, gains: Gains, starts: Int, rows: Int) {
  require 0 <= k < width, 0 <= starts <= batch.late_starts.size, 0 <= rows <= batch.demand.size
  decreases starts + rows
  claim not (lane(batch, k, gains, starts, rows).squared_error < 0.0)

  if starts > 0 { stays_not_negative(batch, k, gains, starts - 1, rows) }
  if rows > 0 { stays_not_negative(batch, k, gains, starts, rows - 1) }
}

pub proof fn error_is_not_negative(batch: Batch, k: Int, gains: Gains) {
  require 0 <= k < width
  claim not (error_of(batch, k, gains) < 0.0)

  stays_not_negative(batch, k, gains, batch.late_starts.size, batch.demand.size)
}
