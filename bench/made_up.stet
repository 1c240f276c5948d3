// Made-up sales, for the benchmark and the tests.
import random
import ../history { Day }

// Sales with a weekly pattern, a drifting level, noise and holidays. Some products also have a
// weekday off, gain a weekday late, are discontinued, or get the largest order there can be.
pub fn history(edit rng: random.Rng, days: Size) -> List<Day> {
  pattern = List.filled_by(7, _ => 0.6 + rng.float())
  (drift, noise) = (0.05 * rng.float(), 0.3 * rng.float())
  day_off = if rng.chance(0.3) { rng.below(7) } else { -1 }
  day_off_ends = if rng.chance(0.5) { rng.below(days + 1) } else { days }
  discontinued = if rng.chance(0.1) { rng.below(days + 1) } else { days }
  huge_order = if rng.chance(0.02) { rng.below(days + 1) } else { days }

  var level = 1.0 + 300.0 * rng.float() * rng.float()
  List.filled_by(days, at => {
    level *= (drift * rng.normal()).exp()
    if rng.chance(0.02) or (at % 7 == day_off and at < day_off_ends) { return Day.closed }
    if at == huge_order { return Day.sold(u32.max_value()) }
    if at >= discontinued { return Day.sold(0) }
    demand = level * pattern[at % 7] * (1.0 + noise * rng.normal())
    Day.sold(u32(demand.round().to_int_clamped(0, u32.max_value())))
  })
}
