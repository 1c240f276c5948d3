# bakery
This Stet package tells a bakery's ordering program how much of each product to bake, tomorrow or up to
a week ahead. You give it each product's daily sales. It finds which of 300 Holt-Winters smoothing
settings fits them best, and returns a forecast, its typical error and a number of trays.

## Tomorrow's forecast and trays
Add this folder to your project with `stet add DIR shop/bakery`. This program then runs as shown.

```stet
import shop/bakery { Day, Product }

fn main() {
  week: List<Day> = [:sold_out(80), :sold(62), :closed, :sold(40), :sold(38), :sold(44), :sold(55)]
  rolls = Product(week + week + week, cover: 90, tray_size: 12, max_trays: 10) catch problem {
    Console.print("refused: {problem}")
    return
  }

  for outcome in bakery.order_all([rolls]) {
    match outcome {
      :ordered(order) => {
        Console.print("forecast {order.forecast.units} ± {order.forecast.typical_error}")
        Console.print("bake {order.trays} trays, for a need of {order.need}")
      }
      else => Console.print("no order: {outcome}")
    }
  }
}
```
```text
forecast 88 ± 0
bake 8 trays, for a need of 88
```

A history has an item for every calendar day, oldest first, and ends today. Use `:closed` when the
product wasn't on offer, `:sold(0)` when nobody bought it and `:sold_out(units)` when it ran out. Pass
all your products in one call, even if their histories differ in length.

The *cover* is the percentage of days on which you want enough, from 1 to 99. A tray holds at least 1
unit, and `max_trays` is optional and at least 0. `Product(…)` refuses any other number, and fails with
`:cover(n)`, `:tray_size(n)` or `:max_trays(n)`.

Read [Limits](#limits) before you bake by these numbers. For a whole shop's list, run
`stet build demo/main.stet -o tmp/demo && tmp/demo`.

## Forecasts alone, and flags
`forecast_all` needs only the histories. In either call, a product that can't be forecast gets a flag.

```stet
import shop/bakery { Day }

fn main() {
  week: List<Day> = [:sold(80), :sold(62), :closed, :sold(40), :sold(38), :sold(44), :sold(55)]

  for outcome in bakery.forecast_all([week + week + week, week]) {
    match outcome {
      :fitted(forecast) => Console.print("bake {forecast.units} ± {forecast.typical_error}")
      :too_short(days) => Console.print("needs at least {days} more days of sales")
      else => Console.print("no forecast: {outcome}")
    }
  }
}
```
```text
bake 80 ± 0
needs at least 7 more days of sales
```

| Flag, in the order they're checked | What it means |
|-|-|
| `:too_short(days)` | Fewer than 7 days can be scored, and `days` is the shortfall. A weekday's first open day isn't scored, so `days` stays at 7 through the first week. A daily product needs 14 days, and a Saturday loaf needs 8 Saturdays. |
| `:unseen_weekday` | The product has never been on sale on the weekday asked about. |
| `:stale(days)` | It was last on sale on that weekday `days` before the day asked about, and that's more than 91. `:sold(0)` counts as on sale. |
| `:unstable` | Every setting overflowed, or the best fit is *wild*: its units or its typical error is more than three times the most really sold on any day, worked out in F32. A worse fit never takes its place. |

## Later days and other settings
Both calls are for tomorrow unless you pass `ahead`, which holds for the whole call. Histories still end
today. `DaysAhead(n)` takes 1 to 7, and otherwise fails with `InvalidDaysAhead { count: n }`, so the
calls themselves never fail.

```stet
import shop/bakery { Day, DaysAhead, Product }

fn main() {
  week: List<Day> = [:sold(80), :sold(62), :closed, :sold(40), :sold(38), :sold(44), :sold(55)]
  sourdough = Product(week + week + week, cover: 90, tray_size: 12)

  if bakery.order_all([sourdough], ahead: DaysAhead(2)) is [:ordered(order)] {
    Console.print("start {order.trays} trays, for a need of {order.need}")
  }
}
```
```text
start 6 trays, for a need of 62
```

To try your own settings, pass a second argument such as `bakery.grid([0.1, 0.3], [0.0, 0.05], [0.1, 0.2])`,
which combines weights for the level, the trend and the season. An empty list of settings panics, and so
does `Weight(x)` for a number outside 0 to 1.

## How the numbers are worked out
- **A forecast** is (level + steps × trend) + the season of the weekday asked about, in F32. It isn't
  rounded to whole units, and one below zero is given as 0. The trend starts at 0, and each weekday's
  first open day sets its season.
- **The trend takes one step** for the day asked about. It takes one more for each day in between, if the
  product was on sale exactly seven days before that one.
- **A closed day** teaches it nothing. The weekdays move on, and the level and the trend wait.
- **A sold-out day** counts as the larger of two numbers. One is its units plus their square root,
  rounded down, and 4,294,967,295 at most. The other is the middle one of what the days 7, 14 and 21 days
  earlier count as, skipping any that's closed or before the history: the lower of two, or 0 with none.
  It's then treated as a day that sold that amount, except where this page says "really sold".
- **The best fit** has the least squared error when it forecasts each scored day from the days before
  it. A tie goes to the first settings in the list. The typical error is the root mean square of those
  misses.
- **The margin** is one of those misses, so it may be negative. It goes by the latest 52 on the weekday
  asked about, or of all weekdays if that one has fewer than 13. Of those n, it's the k-th smallest,
  where k is cover × (n + 1) / 100, rounded up, and n at most.
- **The need** is the forecast plus the margin, added in F32 and rounded to a whole unit, a half going
  up. It's kept from 0 to exactly twice the most really sold on any of the 91 days before the day asked
  about, so it can be below the forecast.
- **The trays** are the fewest that hold the need, or `max_trays` if that's fewer. The need isn't cut to
  fit, so you can see that you'll be short.

## Limits
None of these comes with a flag.

**When a product sells out**
- Its demand is only an estimate. If you ran out early, the real demand may have been much higher.
- The estimate never fades while the product keeps selling out. And `:sold_out(0)` adds nothing, so a
  weekday at no trays can stay there until someone bakes a tray anyway.
- The estimate only looks back three weeks, so closed weeks can change a forecast a lot. Running out early
  just after a long holiday counts as low demand.

**When a product is new**
- Its first week weighs heavily. An opening day of 200 and then 13 days of 40 give 189 ± 61.
- Its typical error is optimistic, since the settings were picked on the same few days.
- It can't get a very high cover. The largest of n misses is enough on about n days in n + 1, so 7 misses
  give about 88% at most, 13 give 93% and 52 give 98%.
- Its busiest weekday gets less cover than you ask for during the first 14 weeks, while the margin goes
  by the misses of all weekdays.

**When sales are unusual or old**
- A special order counts as ordinary demand, so take it off that day's sales. After two years of 20 a day,
  two days of 500 give 543 ± 18.
- Old misses can keep a need too high for up to a year, as after sales have fallen. From cover 97 up, the
  margin is the largest miss, so one 600 among sales of 100 gives its weekday a need of 200 half a year later.
- Once a stale weekday has been open again, its whole history is used, however old.

**When you order further ahead**
- The coming week is assumed to have the same open days as the last, so just after a holiday the trend
  takes fewer steps.
- The settings, the typical error and the margin all go by misses for one day ahead. So further out, the
  typical error may be too low, and you may get less cover than you ask for.

## Speed
A shop with 2,000 products and two years of sales takes a few milliseconds, and a chain of 300 takes
seconds. Products are fitted side by side in vector lanes. With more than 24 settings, the search skips
those whose *floor*, a lower bound on their error, rules them out. [bench/README.md](bench/README.md) has
the timings, the memory used and the slow cases.

## What's proved
These rules hold for any days ahead and any list of settings that isn't empty, with or without sold-out
days. The *plain version* (plain.stet) takes one product at a time, and tries every setting. The proofs
take Stet's own library and its parallel loops on trust.
- Both calls end without a panic, unless memory runs out, and give one answer for each product.
- `Product(…)` and `DaysAhead(…)` fail exactly when a number is out of range, and otherwise keep what
  they're given.
- A forecast's settings are from the list. For those settings, its units and its typical error are
  exactly the plain version's, whatever else is in the call. Neither is ever negative, infinite or NaN,
  or more than three times the most really sold in a day, worked out in F32.
- The first three flags are given exactly when the table says, and their `days` are right. A product
  with 14 open days is never too short.
- Any other product gets a forecast or `:unstable`. It's always `:unstable` if every setting overflows,
  and otherwise only if some setting in the list gives a wild fit.
- A product whose open days count as the same amounts each week is never `:unstable`. However its closed
  days fall, any forecast is exactly its usual amount for that weekday, rounded to F32 above 16,777,216.
- `order_all` gives exactly the forecast or the flag that `forecast_all` does. For that forecast, the need
  and the trays are exactly as described above, and are the plain version's. So a product that nobody
  bought in those 91 days gets no trays.
- Raising a product's cover, and changing nothing else, never gets it a smaller need or fewer trays.

**Five more are proved for up to 24 settings, but not for the default 300.**
- No settings in the list fit better than the chosen ones, and a tie goes to the first.
- `:unstable` is given exactly when the table says.
- A product's whole answer is what the plain version gives it alone.
- Its forecasts for different days ahead have the same settings and the same typical error.
- A product that's only ever on sale on one weekday gets the same forecast, flag, need and trays for
  that day with the same sales, however many days ahead you ask.

For a longer list, those five are proved only if no floor is too high. If one were, a product could get
the wrong one of a tie, or a fit that's worse by any amount. Its answer could also depend on the other
products, or be `:unstable` when it shouldn't, or the reverse. The other rules would still hold.

## What's only tested
- No floor is too high. [FLOORS.md](FLOORS.md) argues that by hand, floors.tests tries it on generated
  sales, and test/hunt.sh searches for sales that would break it. The tests also catch a lost allowance for
  rounding, but not a mistake in the argument.
- Those five rules hold with more than 24 settings. test/full_size.sh also compares the built vector code
  with the plain version at full size, with and without AVX-512.
- A call without `ahead` is for 1 day ahead.
- `grid` and `default_grid` have every combination, in order.
- The plain version agrees with the textbook's equations in F64, on sales with no closed days.
- For sales that vary and never sell out, closing before the first sale or for whole weeks doesn't change
  tomorrow's forecast, unless it makes that weekday stale. It can change a later day's forecast, and the
  need's limit.
- A cover is about what you get. That's only tried at 80, for tomorrow and with one fixed setting, on half
  a year of steady, made-up demand.
- The calls are fast enough, and the floors rule out most settings.
- A program that uses the package can be released, if it has no claims of its own. A `claim` of yours that
  rests on `forecast_all`'s numbers may not be provable in your project, and `must not panic` isn't. Use
  `tested claim` and `must only panic explicitly` instead.

## Changing the package
The claims are in bakery.stet and proved.stet, and their lemmas are in proofs/. model.stet says what the
right answer is, demand.stet what a day counts as, layout.stet where a batch keeps each day, and
assumption.stet what's assumed of the floors. `stet doc FILE --code` prints a file without its proofs.

After a change to the code or its claims, run slow/release.sh by hand. It releases this page's three
programs and one that makes every call, which takes minutes, so `stet test --scripts` leaves it out.
