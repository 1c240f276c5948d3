// Times a bakery chain's nightly run: a call for each shop, with 2,000 products and the default
// settings. Only the calls are timed. Two builds gave the same answers if their digests match.
// With `orders`, the calls are for orders, and a fifth of the days sold out.
//
// Usage: nightly [orders] [SHOPS]
import random
import ../bakery
import ./chain

fn add_to_digest(digest: u64, outcome: Str) -> u64 {
  var next = digest
  for byte in outcome.bytes { next = (next ^ u64(byte)) *% 0x100_0000_01b3 }
  next
}

// Each of these makes up a shop and makes its call, and returns how long the call took.
fn forecast_shop(edit rng: random.Rng, edit digest: u64) -> Duration {
  histories = chain.shop(edit rng, 2000)
  start = Clock.monotonic()
  outcomes = bakery.forecast_all(histories)
  spent = Clock.monotonic() - start
  for outcome in outcomes { digest = add_to_digest(digest, "{outcome}") }
  spent
}

fn order_shop(edit rng: random.Rng, edit digest: u64) -> Duration {
  products = chain.sold_out_shop(edit rng, 2000)
  start = Clock.monotonic()
  outcomes = bakery.order_all(products)
  spent = Clock.monotonic() - start
  for outcome in outcomes { digest = add_to_digest(digest, "{outcome}") }
  spent
}

data Run { shops: Size = 300, is_orders: Bool = false }

fn run_asked_for() -> Run? {
  match Env.args() {
    [] => Run {}
    ["orders"] => Run { is_orders: true }
    ["orders", shops] => Run { shops: try Size.of(try shops.to_int()), is_orders: true }
    [shops] => Run { shops: try Size.of(try shops.to_int()) }
    else => none
  }
}

fn main() -> u8 {
  run = run_asked_for() else {
    Log.line("usage: nightly [orders] [SHOPS]")
    return 2
  }

  var rng = random.new(1), spent = 0s, digest: u64 = 0
  for _ in 0..run.shops {
    spent += if run.is_orders {
      order_shop(edit rng, edit digest)
    } else {
      forecast_shop(edit rng, edit digest)
    }
  }

  Console.print("{run.shops} shops: {spent.ms()} ms, digest {digest.hex(16)}")
  0
}
