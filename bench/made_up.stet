// Made-up sales, for the benchmark and the tests.
import random
import ../history { Day }
import ../order { Product }

// Sales with a weekly pattern, a drifting level, noise and holidays. Some products also have a
// weekday off, gain a weekday late, are discontinued, or get the largest order there can be.
pub fn history(edit rng: random.Rng, days: Size) -> List<Day> {
  pattern = List.filled_by(7, _ => 0.6 + rng.float())
  (drift, noise) = (0.05 * rng.float(), 0.3 * rng.float())
  day_off = if rng.chance(0.3) { rng.below(7) } else { -1 }
  day_off_ends = if rng.chance(0.5) { rng.below(days + 1) } else { days }
  discontinued = if rng.chance(0.1) { rng.below(days + 1) } else { days }
  huge_order = if rng.chance(0.02) { rng.below(days + 1) } else { days }

  var level = 1.0 + 300.0 * rng.float() * rng.float()
  List.filled_by(days, at => {
    level *= (drift * rng.normal()).exp()
    if rng.chance(0.02) or (at % 7 == day_off and at < day_off_ends) { return Day.closed }
    if at == huge_order { return Day.sold(u32.max_value()) }
    if at >= discontinued { return Day.sold(0) }
    demand = level * pattern[at % 7] * (1.0 + noise * rng.normal())
    Day.sold(u32(demand.round().to_int_clamped(0, u32.max_value())))
  })
}

// Sales that are hard on arithmetic: a level of any size, with noise and a slope that may be lost
// in its rounding, long closures, and weekdays that each start at a time of their own.
pub fn odd_history(edit rng: random.Rng, days: Size) -> List<Day> {
  pattern = List.filled_by(7, _ => if rng.chance(0.2) { rng.float() } else { 1.0 })
  starts = List.filled_by(7, _ => if rng.chance(0.3) { rng.below(days + 1) } else { 0 })
  level = F64(2).pow(32.0 * rng.float())
  noise = level.pow(rng.float() * rng.float())
  slope = if rng.chance(0.3) { noise * rng.normal() } else { 0.0 }
  (closing, opening) = (rng.float().powi(6), rng.float())

  var is_open = true
  List.filled_by(days, at => {
    is_open = if is_open { not rng.chance(closing) } else { rng.chance(opening) }
    if not is_open or at < starts[at % 7] { return Day.closed }
    demand = level * pattern[at % 7] + slope * F64(at) + noise * rng.normal()
    Day.sold(u32(demand.round().to_int_clamped(0, u32.max_value())))
  })
}

// Has about this share of the open days sell out, at 60% to 100% of what they'd have sold.
pub fn sell_out(edit rng: random.Rng, edit history: [Day], share: F64) {
  for edit day in history {
    if day is :sold(units) and rng.chance(share) {
      day = :sold_out(u32(Int(units) * rng.between(60, 100) / 100))
    }
  }
}

// A product with any cover, trays of up to two dozen and sometimes a limit on them.
pub fn product(edit rng: random.Rng, take sales: List<Day>) -> Product {
  max_trays: Int? = if rng.chance(0.3) { rng.below(20) } else { none }
  Product(sales, rng.between(1, 99), rng.between(1, 24), max_trays)
}
