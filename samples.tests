// Histories, settings and helpers for the tests.
import ./history { Day }
import ./outcome { Forecast, Outcome }
import ./smoothing { Settings }

pub const halves = Settings { level: 0.5, trend: 0.5, season: 0.5 }

// Each weekday is forecast at its first sales forever.
pub const unmoving = Settings { level: 0.0, trend: 0.0, season: 0.0 }

// The level jumps to each day's sales, and the trend is the last such jump.
pub const last_step = Settings { level: 1.0, trend: 1.0, season: 0.0 }

// The misses keep growing, on any sales that vary.
pub const overreacting = Settings { level: 0.3, trend: 1.0, season: 1.0 }

// Reads a history such as "12 x 0 9!", where x is a closed day and 9! one that sold out.
pub fn days(text: Str) -> List<Day> {
  text.words().map(word => {
    if word == "x" { return Day.closed }
    units = u32(word.trim_suffix("!").to_int() else panic("not a number"))
    if word.ends_with("!") { Day.sold_out(units) } else { Day.sold(units) }
  })
}

pub fn closed_for(count: Size) -> List<Day> { List.filled(count, Day.closed) }

pub fn sold_for(count: Size, units: u32) -> List<Day> { List.filled(count, Day.sold(units)) }

pub fn sold_out_for(count: Size, units: u32) -> List<Day> {
  List.filled(count, Day.sold_out(units))
}

pub const one_week = days("80 62 x 40 38 44 55")
pub const three_weeks = one_week + one_week + one_week

// It's long enough for the errors of `overreacting` to overflow.
pub const overflowing = List.filled_by(4000, at => Day.sold(u32(at * at % 11)))

// The demo's croissants, whose sales are growing.
pub const croissants = days("95 110 x 52 50 57 66  118 131 x 73 75 80 91  139 155 x 96 97 104 112")

// Weeks that begin with these days, and whose other days sell 20.
pub fn weeks_beginning(firsts: [Day]) -> List<Day> {
  firsts.flat_map(first => [first] + sold_for(6, 20))
}

pub fn fitted(outcome: Outcome) -> Forecast {
  :fitted(forecast) = outcome else panic("expected a forecast, but got {outcome}")
  forecast
}

pub fn rounded(answer: Outcome) -> Text {
  forecast = fitted(answer)
  "{forecast.units.to_fixed(2)} ± {forecast.typical_error.to_fixed(2)}"
}
