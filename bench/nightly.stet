// Times a bakery chain's nightly run: a call for each shop, with 2,000 products and the default
// settings. Only the calls are timed. Two builds gave the same answers if their digests match.
//
// Usage: nightly [SHOPS]
import random
import ../bakery { Outcome }
import ./chain

fn add_to_digest(digest: u64, outcome: Outcome) -> u64 {
  var next = digest
  for byte in "{outcome}".bytes { next = (next ^ u64(byte)) *% 0x100_0000_01b3 }
  next
}

fn shops_asked_for() -> Size? {
  match Env.args() {
    [] => 300
    [shops] => Size.of(try shops.to_int())
    else => none
  }
}

fn main() -> u8 {
  shops = shops_asked_for() else {
    Log.line("usage: nightly [SHOPS]")
    return 2
  }

  var rng = random.new(1), spent = 0s, digest: u64 = 0
  for _ in 0..shops {
    histories = chain.shop(edit rng, 2000)
    start = Clock.monotonic()
    outcomes = bakery.forecast_all(histories)
    spent += Clock.monotonic() - start
    for outcome in outcomes { digest = add_to_digest(digest, outcome) }
  }

  Console.print("{shops} shops: {spent.ms()} ms, digest {digest.hex(16)}")
  0
}
