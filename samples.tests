// Histories and helpers for the tests.
import ./history { Day }
import ./outcome { Forecast, Outcome }

// Reads a history such as "12 x 0 9!", where x is a closed day and 9! one that sold out.
pub fn days(text: Str) -> List<Day> {
  text.words().map(word => {
    if word == "x" { return Day.closed }
    units = u32(word.trim_suffix("!").to_int() else panic("not a number"))
    if word.ends_with("!") { Day.sold_out(units) } else { Day.sold(units) }
  })
}

// The demo's croissants, whose sales are growing.
pub const croissants = days("95 110 x 52 50 57 66  118 131 x 73 75 80 91  139 155 x 96 97 104 112")

// Weeks that begin with these days, and whose other days sell 20.
pub fn weeks_beginning(firsts: [Day]) -> List<Day> {
  firsts.flat_map(first => [first] + List.filled(6, Day.sold(20)))
}

pub fn fitted(outcome: Outcome) -> Forecast {
  :fitted(forecast) = outcome else panic("expected a forecast, but got {outcome}")
  forecast
}
