// Times a bakery chain's nightly run: a call for each shop, with 2,000 products and the default
// settings. Only the calls are timed. Two builds gave the same answers if their digests match.
// With `orders`, the calls are for orders, and a fifth of the days sold out.
//
// Usage: nightly [orders] [SHOPS]
import random
import ../bakery
import ./chain
import ./timing { timed }

// The time that the calls have taken so far, and a digest of their answers.
type Totals { spent: Duration = 0s, digest: u64 = 0 }

fn Totals.add_call<T: Owned + Shown>(edit self, call: fn() -> List<T>) {
  (answers, time) = timed(call)
  @spent += time
  for answer in answers {
    for byte in "{answer}".bytes { @digest = (@digest ^ u64(byte)) *% 0x100_0000_01b3 }
  }
}

data Run { shops: Size = 300, is_orders: Bool = false }

fn run_asked_for() -> Run? {
  match Env.args() {
    [] => Run {}
    ["orders"] => Run { is_orders: true }
    ["orders", shops] => Run { shops: try Size.of(try shops.to_int()), is_orders: true }
    [shops] => Run { shops: try Size.of(try shops.to_int()) }
    else => none
  }
}

fn main() -> u8 {
  run = run_asked_for() else {
    Log.line("usage: nightly [orders] [SHOPS]")
    return 2
  }

  var rng = random.new(1), totals = Totals {}
  for _ in 0..run.shops {
    histories = chain.shop(edit rng, 2000)
    if run.is_orders {
      products = chain.sold_out_products(edit rng, histories)
      totals.add_call(() => bakery.order_all(products))
    } else {
      totals.add_call(() => bakery.forecast_all(histories))
    }
  }

  Console.print("{run.shops} shops: {totals.spent.ms()} ms, digest {totals.digest.hex(16)}")
  0
}
