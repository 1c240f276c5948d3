// What the package says about one product.
import ./smoothing { Settings }

pub data Forecast {
  // The demand on the day asked about, if the shop opens. It isn't rounded, so the caller chooses
  // which way to err.
  units: F32,

  // The root mean square of the misses that these settings made, each forecasting one day ahead.
  typical_error: F32,

  settings: Settings,
}

pub type Outcome =
  | fitted(Forecast)
  // The history needs this many more open days, on weekdays that it already has sales for.
  | too_short(Size)
  // The product has never been on sale on the weekday asked about, so a forecast would be a guess.
  | unseen_weekday
  // It was last on sale on that weekday this many days before the day asked about, which is
  // over 91.
  | stale(Size)
  // The best fit's units or typical error is more than three times the most really sold in a day,
  // or with each of the settings, the misses grew until they overflowed.
  | unstable
