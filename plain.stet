// The plain version, which defines the answers: one product, one setting and one day at a time.
// Only tests and the benchmark run it. It shares no functions with the code that it checks.
//
// The floors rest on these equations, so a change to them has to be carried into FLOORS.md.
import ./history { Day }
import ./outcome { Forecast, Outcome }
import ./smoothing { Settings }

// Additive Holt-Winters, partway through a history. A day's forecast is level + trend + season.
// The level starts at 0, and each weekday's season starts at whatever explains its first sales.
type Model {
  level: F32 = 0.0,
  trend: F32 = 0.0,
  season: [F32?; 7] = [none; 7],
  squared_error: F32 = 0.0,
  scored_days: Int = 0,
}

fn Model.observe(edit self, weekday: Int, sales: F32, settings: Settings) {
  season = @season[weekday] else {
    @season[weekday] = sales - @level
    return
  }

  base = @level + @trend
  miss = (sales - season) - base
  @level = base + settings.level * miss
  @trend += (settings.level * settings.trend) * miss
  @season[weekday] = season + ((1.0 - settings.level) * settings.season) * miss
  @squared_error += miss * miss
  @scored_days += 1
}

fn smooth(history: [Day], settings: Settings) -> Model {
  var model = Model {}
  for at, day in history {
    if day is :sold(units) { model.observe(at % 7, F32(units), settings) }
  }

  model
}

// What the settings are judged by, which the tests hold the floors against.
pub fn squared_error(history: [Day], settings: Settings) -> F32 {
  smooth(history, settings).squared_error
}

pub fn forecast(history: [Day], candidates: [Settings]) -> Outcome {
  require not candidates.is_empty()

  var settings = candidates[0], best = smooth(history, settings)
  for candidate in candidates[1..] {
    model = smooth(history, candidate)
    if is_better(model.squared_error, best.squared_error) { (settings, best) = (candidate, model) }
  }

  if best.scored_days < 7 { return :too_short(7 - best.scored_days) }
  season = best.season[history.size % 7] else return :unseen_weekday
  tomorrow = (best.level + best.trend) + season
  if not (best.squared_error.is_finite() and tomorrow.is_finite()) { return :unstable }

  :fitted(Forecast {
    units: if tomorrow > 0.0 { tomorrow } else { 0.0 },
    typical_error: (best.squared_error / F32(best.scored_days)).sqrt(),
    settings,
  })
}

// A tie isn't better, so the earlier settings keep their place.
fn is_better(error: F32, than: F32) -> Bool { error < than or than.is_nan() }

pub fn forecast_all(histories: [List<Day>], candidates: [Settings]) -> List<Outcome> {
  require not candidates.is_empty()

  histories.map(history => forecast(history, candidates))
}
