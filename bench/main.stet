// Times the package on made-up sales, and checks every answer against the plain version's.
//
// Usage: bench [PRODUCTS DAYS]
import random
import ../bakery
import ../plain
import ./chain
import ./made_up

// Returns whether the two versions agree.
fn compare(title: Str, histories: [List<bakery.Day>]) -> Bool {
  start = Clock.monotonic()
  outcomes = bakery.forecast_all(histories)
  middle = Clock.monotonic()
  expected = plain.forecast_all(histories, bakery.default_grid)
  end = Clock.monotonic()

  fitted = outcomes.count(outcome => outcome is :fitted(_))
  times = "{(middle - start).ms()} ms, plain {(end - middle).ms()} ms"
  Console.print("{title}: {times}, {fitted} of {histories.size} fitted")
  for product, outcome in outcomes {
    if outcome != expected[product] {
      Console.print("product {product} got {outcome}, and not {expected[product]}")
      return false
    }
  }

  outcomes.size == expected.size
}

fn sizes_asked_for() -> (Size, Size)? {
  match Env.args() {
    [] => (2000, 730)
    [products, days] => (try Size.of(try products.to_int()), try Size.of(try days.to_int()))
    else => none
  }
}

fn main() -> u8 {
  (products, days) = sizes_asked_for() else {
    Log.line("usage: bench [PRODUCTS DAYS]")
    return 2
  }

  var rng = random.new(1)
  full = List.filled_by(products, _ => made_up.history(edit rng, days))

  // Most of these are seasonal lines, with an eighth of the days at most.
  mixed = List.filled_by(products, _ => {
    size = if rng.chance(0.1) { days } else { rng.below(days / 8 + 1) }
    made_up.history(edit rng, size)
  })

  odd = List.filled_by(products, _ => made_up.odd_history(edit rng, rng.below(days + 1)))

  agree = compare("full histories", full)
    and compare("mixed lengths", mixed)
    and compare("a chain's shop", chain.shop(edit rng, products))
    and compare("odd sales", odd)
  if agree { 0 } else { 1 }
}
