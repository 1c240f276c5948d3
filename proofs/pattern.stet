// A product that sells the same amounts each week never misses, so its model stays at rest. These
// are the steps to `closures_keep_the_pattern`.
part of proved

spec fn is_at_rest(state: model.State, usual: [u32; 7]) -> Bool {
  state.level == 0.0
    and state.trend == 0.0
    and state.squared_error == 0.0
    and every weekday, season in state.seasons {
      if season is some(units) { units == F32(usual[weekday]) }
    }
}

proof fn stays_at_rest(state: model.State, usual: [u32; 7], weekday: Int, shares: Gains) {
  require 0 <= weekday < 7, shares.are_shares(), is_at_rest(state, usual)
  claim is_at_rest(model.step(state, weekday, F32(usual[weekday]), shares), usual)

  spec demand = F32(usual[weekday])
  prove demand.is_finite()
  if state.seasons[weekday] is some(season) {
    spec miss = (demand - season) - (state.level + state.trend)
    prove season == demand
    prove miss == 0.0
    prove shares.season * miss == 0.0 and shares.level * miss == 0.0 and shares.trend * miss == 0.0
    prove season + shares.season * miss == demand
  } else {
    prove demand - state.level == demand
  }
}

proof fn ends_at_rest(
  level: F32,
  trend: F32,
  season: F32,
  error: F32,
  units: u32,
  scored: Size,
  steps: Size,
) {
  require level == 0.0, trend == 0.0, season == F32(units), error == 0.0, scored >= 7

  spec projected = (level + F32(steps) * trend) + season
  claim (if projected > 0.0 { projected } else { 0.0 }) == F32(units)
  claim (error / F32(scored)).sqrt() == 0.0
}

proof fn never_misses(history: [Day], usual: [u32; 7], shares: Gains, count: Int) {
  require 0 <= count <= history.size, follows(history, usual), shares.are_shares()
  decreases count
  claim is_at_rest(model.after(history, shares, count), usual)

  if count == 0 { return }
  never_misses(history, usual, shares, count - 1)
  stays_at_rest(model.after(history, shares, count - 1), usual, (count - 1) % 7, shares)
}

proof fn is_never_wild(history: [Day], usual: [u32; 7], settings: Settings, ahead: DaysAhead) {
  require follows(history, usual)
  claim not model.is_wild(history, settings, ahead)

  spec end = model.after(history, gains(settings), history.size)
  never_misses(history, usual, gains(settings), history.size)
  model.seasons_start_when_open(history, gains(settings), history.size)
  if end.seasons[asked_day(history, ahead) % 7] is some(season) {
    spec most = rounded_most_sold(history, history.size)
    spec scored = scored_among_first(history, history.size)
    prove every at in 0..history.size {
      if history[at] is not :closed { F32(usual[at % 7]) <= 3.0 * most }
    } by {
      counts_within_limit(history, at)
    }

    spec steps = steps_to(history, ahead.count)
    rests_within_limit(end.level, end.trend, season, end.squared_error, F32(scored), most, steps)
  }
}

// No run of sell-outs can carry an estimate past the limit.
proof fn counts_within_limit(history: [Day], at: Int) {
  decreases at

  spec most = rounded_most_sold(history, history.size)
  claim if counts_as(history, at) is some(units) { F32(units) <= 3.0 * most }

  if not (0 <= at < history.size) { return }
  if history[at] is :sold_out(units) {
    twice_is_within_limit(u32(min(units + Int(units).isqrt(), 4_294_967_295)), units, most)
    counts_within_limit(history, at - 7)
    counts_within_limit(history, at - 14)
    counts_within_limit(history, at - 21)
  }
}

proof fn twice_is_within_limit(amount: u32, units: u32, most: F32) {
  require amount <= 2 * units, F32(units) <= most
  claim F32(amount) <= 3.0 * most

  // Above 0, the third time leaves room for any rounding.
  if units == 0 { return }
}

proof fn rests_within_limit(
  level: F32,
  trend: F32,
  season: F32,
  error: F32,
  scored: F32,
  most: F32,
  steps: Size,
) {
  require level == 0.0, trend == 0.0, error == 0.0, season <= 3.0 * most, most >= 0.0
  claim not ((level + F32(steps) * trend) + season > 3.0 * most)
  claim not ((error / scored).sqrt() > 3.0 * most)
}
