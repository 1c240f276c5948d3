// The made-up shops of a bakery chain, for the nightly benchmark and the tests.
import random
import ../history { Day }
import ../order { Product }
import ./made_up

pub const two_years = 730

// Returns the histories of one shop's products. One shop in three closes on a weekday, which may be
// tomorrow's. The nightly run's digests rest on the order of the random draws here and below.
pub fn shop(edit rng: random.Rng, products: Size) -> List<List<Day>> {
  day_off: Int? = if rng.chance(1.0 / 3.0) { rng.below(7) } else { none }
  shop_with(edit rng, products, day_off)
}

// The shop closes for about ten holidays a year, besides any weekday off. Four products in five go
// back for the whole two years.
pub fn shop_with(edit rng: random.Rng, products: Size, day_off: Int?) -> List<List<Day>> {
  is_open = List.filled_by(two_years, day => day % 7 != day_off and not rng.chance(10.0 / 365.0))
  List.filled_by(products, _ => {
    days = if rng.chance(0.8) { two_years } else { rng.between(3, two_years - 1) }
    var history = sales(edit rng, is_open[two_years - days..])
    if rng.chance(0.2) { take_off_sale(edit rng, edit history) }
    history
  })
}

// Makes a shop's histories into products to order, with a fifth of their open days sold out.
pub fn sold_out_products(edit rng: random.Rng, take histories: List<List<Day>>) -> List<Product> {
  for edit history in histories { made_up.sell_out(edit rng, edit history, 0.2) }
  histories.map(history => made_up.product(edit rng, history))
}

// From a handful to a few hundred a day, with a weekly pattern, drift and noise.
fn sales(edit rng: random.Rng, is_open: [Bool]) -> List<Day> {
  pattern = List.filled_by(7, _ => 0.7 + 0.7 * rng.float())
  (growth, wander) = (0.0008 * (rng.float() - 0.5), 0.015 * rng.float())
  noise = 0.05 + 0.15 * rng.float()

  var level = 4.0 * F64(75).pow(rng.float())
  List.filled_by(is_open.size, at => {
    (step, luck) = rng.normal32_pair()
    level *= 1.0 + growth + wander * F64(step)
    if not is_open[at] { return Day.closed }

    // Small counts vary by about their square root, and large ones by a share of their size.
    mean = level * pattern[at % 7]
    demand = mean + (mean + (noise * mean).powi(2)).sqrt() * F64(luck)
    Day.sold(u32(demand.round().to_int_clamped(0, u32.max_value())))
  })
}

// Takes a product off sale on some weekdays, or for some months of each year.
fn take_off_sale(edit rng: random.Rng, edit history: [Day]) {
  (period, days_off) = if rng.chance(0.5) {
    (7, rng.between(1, 5))
  } else {
    (365, rng.between(60, 270))
  }

  shift = rng.below(period)
  for at in 0..history.size {
    if (at + shift) % period < days_off { history[at] = :closed }
  }
}
