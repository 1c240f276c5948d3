// Prints tomorrow's baking list for a small shop that's closed on Mondays. Today is a Friday.
import bakery { Day, OrderOutcome, Product }

// Reads a row of a sales book, where x is a day when the product wasn't on sale, and 80! is one
// when it sold out at 80.
fn history(book: Str) -> List<Day> {
  book.words().map(word => {
    if word == "x" { return Day.closed }
    units = u32(word.trim_suffix("!").to_int() else panic("the sales book has a typo"))
    if word.ends_with("!") { Day.sold_out(units) } else { Day.sold(units) }
  })
}

fn advice(product: Product, outcome: OrderOutcome) -> Text {
  match outcome {
    :ordered(order) => {
      trays = "{order.trays.with_noun("tray", "trays")} of {product.tray_size}"
      forecast = "{order.forecast.units.round()} ± {order.forecast.typical_error.round()}"
      short = order.need - order.trays * product.tray_size
      warning = if short > 0 { ", {short} short" } else { "" }
      "bake {trays} (forecast {forecast}, need {order.need}{warning})"
    }
    :too_short(days) => "too new, needs at least {days.with_noun("more day", "more days")}"
    :unseen_weekday => "never sold on this weekday"
    :stale(days) => "last on sale on this weekday {days / 7} weeks ago"
    :unstable => "the best fit is too wild to use"
  }
}

fn main() {
  // Each week here runs from Saturday to Friday.
  sourdough = history("82 61 x 40 38 44 55  79 66 x 37 41 42 58  85! 63 x 39 43 45 54")
  croissant = history("95 110 x 52 50 57 66  118 131 x 73 75 80 91  139 155 x 96 97 104 112")
  stollen = history("30 28 x 26 25 24 22  21 19 x 15 13 12 9  8 6 x 4 2 1 0")
  bun = history("14 17 22  31 28 x 15 16 18 21")
  roll = history("x x x 64 61 66 58  x x x 60 65 63 55  x x x 67 62 64 59")
  menu = [
    ("Sourdough", Product(sourdough, cover: 80, tray_size: 8)),
    ("Croissant", Product(croissant, cover: 90, tray_size: 24, max_trays: 6)),
    ("Stollen", Product(stollen, cover: 50, tray_size: 4)),
    ("Cardamom bun", Product(bun, cover: 80, tray_size: 12)),
    ("Lunch roll", Product(roll, cover: 80, tray_size: 20)),
  ]

  outcomes = bakery.order_all(menu.map(((_, product)) => product))
  for at, (name, product) in menu {
    Console.print("{name.pad_end(13)} {advice(product, outcomes[at])}")
  }
}
