// Times the package on made-up sales, and checks every answer against the plain version's.
//
// Usage: bench [PRODUCTS DAYS]
import random
import ../bakery
import ../horizon { DaysAhead, tomorrow }
import ../plain
import ./chain
import ./made_up
import ./timing { timed }

// Times both versions, and returns whether they agree. It also prints how many of the answers
// aren't flags, since a run of nothing but flags would compare no numbers.
fn compare<T: Owned + Equal + Shown>(
  title: Str,
  fast: fn() -> List<T>,
  slow: fn() -> List<T>,
  has_numbers: fn(T) -> Bool,
) -> Bool {
  (answers, time) = timed(fast)
  (expected, plain_time) = timed(slow)
  times = "{time.ms()} ms, plain {plain_time.ms()} ms"
  Console.print("{title}: {times}, {answers.count(has_numbers)} of {answers.size} not flagged")

  for product, answer in answers {
    if answer != expected[product] {
      Console.print("product {product} got {answer}, and not {expected[product]}")
      return false
    }
  }

  answers.size == expected.size
}

fn forecasts_agree(
  title: Str,
  histories: [List<bakery.Day>],
  candidates: [bakery.Settings] = bakery.default_grid,
  ahead: DaysAhead = tomorrow,
) -> Bool {
  compare(
    title,
    () => bakery.forecast_all(histories, candidates, ahead),
    () => plain.forecast_all(histories, candidates, ahead),
    answer => answer is :fitted(_),
  )
}

fn orders_agree(title: Str, products: [bakery.Product], ahead: DaysAhead = tomorrow) -> Bool {
  compare(
    title,
    () => bakery.order_all(products, ahead: ahead),
    () => plain.order_all(products, bakery.default_grid, ahead),
    answer => answer is :ordered(_),
  )
}

fn sizes_asked_for() -> (Size, Size)? {
  match Env.args() {
    [] => (2000, 730)
    [products, days] => (try Size.of(try products.to_int()), try Size.of(try days.to_int()))
    else => none
  }
}

fn main() -> u8 {
  (products, days) = sizes_asked_for() else {
    Log.line("usage: bench [PRODUCTS DAYS]")
    return 2
  }

  var rng = random.new(1)
  full = List.filled_by(products, _ => made_up.history(edit rng, days))

  // Most of these are seasonal lines, with an eighth of the days at most.
  mixed = List.filled_by(products, _ => {
    size = if rng.chance(0.1) { days } else { rng.below(days / 8 + 1) }
    made_up.history(edit rng, size)
  })

  odd = List.filled_by(products, _ => made_up.odd_history(edit rng, rng.below(days + 1)))
  shop = chain.shop(edit rng, products)

  // A standing order that's off on just one day. With a season weight of 0 its misses fade into
  // subnormal numbers, which are slow on some processors, so there are fewer of these.
  standing = List.filled_by(products / 20, _ => {
    (usual, odd_day) = (u32(rng.below(30_000)), rng.below(days + 1))
    List.filled_by(days, at => bakery.Day.sold(if at == odd_day { usual + 1 } else { usual }))
  })

  // These include both ends, and make more settings than the search takes at a time.
  weights: List<bakery.Weight> = [0.0, 0.01, 0.05, 0.1, 0.3, 0.5, 0.7, 0.9, 1.0]
  wide = bakery.grid(weights, weights, weights)

  other_shop = chain.shop(edit rng, products)
  sold_out_shop = chain.sold_out_products(edit rng, other_shop)
  var odd_sold_out = copy odd[..products / 4]
  for edit history in odd_sold_out { made_up.sell_out(edit rng, edit history, rng.float()) }
  odd_products = odd_sold_out.map(history => made_up.product(edit rng, history))

  // A shop whose day off is tomorrow would get nothing but flags, so this one has none.
  daily_histories = chain.shop_with(edit rng, products, day_off: none)
  daily_shop = chain.sold_out_products(edit rng, daily_histories)

  agree = forecasts_agree("full histories", full)
    and forecasts_agree("mixed lengths", mixed)
    and forecasts_agree("a chain's shop", shop)
    and forecasts_agree("odd sales", odd)
    and forecasts_agree("odd sales, wide grid", odd[..products / 20], wide)
    and forecasts_agree("standing orders, wide grid", standing, wide)
    and orders_agree("a shop's orders", daily_shop)
    and orders_agree("odd sales' orders", odd_products)
    and forecasts_agree("full histories, 7 days ahead", full, ahead: DaysAhead(7))
    and forecasts_agree("odd sales, 2 days ahead", odd, ahead: DaysAhead(2))
    and orders_agree("a shop's orders, 4 days ahead", sold_out_shop, DaysAhead(4))
  if agree { 0 } else { 1 }
}
