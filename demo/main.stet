// Prints tomorrow's baking list for a small shop that's closed on Mondays. Today is a Friday.
import bakery { Day, Outcome }

data Product { name: Text, history: List<Day> }

// Reads a row of a sales book, where x is a day when the product wasn't on sale.
fn product(name: Str, book: Str) -> Product {
  history = book.words().map(word => {
    if word == "x" { return Day.closed }
    Day.sold(u32(word.to_int() else panic("the sales book has a typo")))
  })

  Product { name, history }
}

fn advice(outcome: Outcome) -> Text {
  match outcome {
    :fitted(forecast) => {
      s = forecast.settings
      amount = "bake {forecast.units.round()}, give or take {forecast.typical_error.round()}"
      "{amount} (level {s.level}, trend {s.trend}, season {s.season})"
    }
    :too_short(days) => "too new, needs at least {days.with_noun("more day", "more days")}"
    :unseen_weekday => "never sold on this weekday"
    :stale(days) => "last on sale on this weekday {days / 7} weeks ago"
    :unstable => "the best fit is too wild to use"
  }
}

fn main() {
  // Each week here runs from Saturday to Friday.
  products = [
    product("Sourdough", "82 61 x 40 38 44 55  79 66 x 37 41 42 58  85 63 x 39 43 45 54"),
    product("Croissant", "95 110 x 52 50 57 66  118 131 x 73 75 80 91  139 155 x 96 97 104 112"),
    product("Stollen", "30 28 x 26 25 24 22  21 19 x 15 13 12 9  8 6 x 4 2 1 0"),
    product("Cardamom bun", "14 17 22  31 28 x 15 16 18 21"),
    product("Lunch roll", "x x x 64 61 66 58  x x x 60 65 63 55  x x x 67 62 64 59"),
  ]

  outcomes = bakery.forecast_all(products.map(each => each.history))
  for at, each in products {
    Console.print("{each.name.pad_end(13)} {advice(outcomes[at])}")
  }
}
