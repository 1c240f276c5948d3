// Histories and helpers for the tests.
import ./history { Day }
import ./outcome { Forecast, Outcome }

// Reads a history such as "12 x 0 9!", where x is a closed day and 9! one that sold out.
pub fn days(text: Str) -> List<Day> {
  text.words().map(word => {
    if word == "x" { return Day.closed }
    units = u32(word.trim_suffix("!").to_int() else panic("not a number"))
    if word.ends_with("!") { Day.sold_out(units) } else { Day.sold(units) }
  })
}

// Weeks that begin with these days, and whose other days sell 20.
pub fn weeks_beginning(firsts: [Day]) -> List<Day> {
  firsts.flat_map(first => [first] + List.filled(6, Day.sold(20)))
}

pub fn fitted(outcome: Outcome) -> Forecast {
  :fitted(forecast) = outcome else panic("expected a forecast, but got {outcome}")
  forecast
}
