// Histories and helpers for the tests.
import ./history { Day }
import ./outcome { Forecast, Outcome }

// Reads a history such as "12 x 0", where x is a closed day.
pub fn days(text: Str) -> List<Day> {
  text.words().map(word => {
    if word == "x" { Day.closed } else { Day.sold(u32(word.to_int() else panic("not a number"))) }
  })
}

pub fn fitted(outcome: Outcome) -> Forecast {
  :fitted(forecast) = outcome else panic("expected a forecast, but got {outcome}")
  forecast
}
