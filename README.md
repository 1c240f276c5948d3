# bakery
A Stet package that forecasts the demand for each of a bakery's products, tomorrow or up to a week
ahead, by Holt-Winters smoothing with a weekly season. Of 300 smoothing settings, it finds those that
best fit each product's past sales, and returns them with their forecast and typical error. It can also
say how many trays to bake.

## Using it
Add this folder to your project with `stet add DIR shop/bakery`, and then:

```stet
import shop/bakery { Day }

fn main() {
  // A history has an item for every calendar day, oldest first, and ends today.
  week: List<Day> = [:sold(80), :sold(62), :closed, :sold(40), :sold(38), :sold(44), :sold(55)]

  for outcome in bakery.forecast_all([week + week + week, week]) {
    match outcome {
      :fitted(forecast) => Console.print("bake {forecast.units} ± {forecast.typical_error}")
      :too_short(days) => Console.print("needs at least {days} more days of sales")
      :unseen_weekday => Console.print("never sold on tomorrow's weekday")
      :stale(days) => Console.print("not on sale on tomorrow's weekday for {days} days")
      :unstable => Console.print("the best fit is too wild to use")
    }
  }
}
```
```text
bake 80 ± 0
needs at least 7 more days of sales
```

Pass all your products in one call. Their histories may differ in length. To try settings of your
own, pass a second argument such as `bakery.grid([0.1, 0.3], [0.0, 0.05], [0.1, 0.2])`, which gives
the weights, from 0 to 1, for the level, the trend and the season. An empty list of settings panics.

## Orders
`order_all` takes all your products, and the same optional settings. A product's *cover* is the
percentage of days on which you want enough.

```stet
import shop/bakery { Day, Product }

fn main() {
  week: List<Day> = [:sold_out(80), :sold(62), :closed, :sold(40), :sold(38), :sold(44), :sold(55)]

  // The cover is from 1 to 99, and a tray holds at least 1. `max_trays` is optional, and may be 0.
  rolls = Product(week + week + week, cover: 90, tray_size: 12, max_trays: 10) catch problem {
    Console.print("refused: {problem}")
    return
  }

  for outcome in bakery.order_all([rolls]) {
    match outcome {
      :ordered(order) => Console.print("bake {order.trays} trays, for a need of {order.need}")
      else => Console.print("no order: {outcome}")
    }
  }
}
```
```text
bake 8 trays, for a need of 88
```

`Product(…)` fails with `:cover(n)`, `:tray_size(n)` or `:max_trays(n)` for a number that's out of
range. A flagged product gets the flag that `forecast_all` gives it. Any other gets an order:
- **`forecast`** is the one that `forecast_all` gives.
- **`need`** is the forecast's units plus a margin, added in F32 and rounded to a whole unit, a half
  going up. It's kept from 0 to exactly twice the most really sold on any of the 91 days before the
  day asked about, so it can be below the forecast. A sold-out day goes by its units there.
- **`trays`** is the fewest that hold the need, or `max_trays` if that's fewer. The need isn't cut to
  fit, so you can see that you'll be short.

The margin is one of the chosen settings' past misses, so it may be negative. It goes by the latest 52
on the weekday asked about, or of all weekdays if that one has fewer than 13. Of those n misses it's
the k-th smallest, where k is cover × (n + 1) / 100, rounded up, and n at most.

**Within the need's limit, old misses can still make it too high for up to a year,** as after sales have
fallen. From cover 97 up the margin is the largest miss, so one big day is enough: a single 600 among
sales of 100 still gives its weekday a need of 200 half a year later.

demo/main.stet prints a small shop's trays: `stet build demo/main.stet -o tmp/demo && tmp/demo`.

## Up to a week ahead
Both calls are for tomorrow, unless you pass `ahead`, which holds for the whole call. Histories still
end today.

```stet
import shop/bakery { Day, DaysAhead, Product }

fn main() {
  week: List<Day> = [:sold(80), :sold(62), :closed, :sold(40), :sold(38), :sold(44), :sold(55)]
  sourdough = Product(week + week + week, cover: 90, tray_size: 12)

  // It's from 1, for tomorrow, to 7.
  ahead = DaysAhead(2) catch problem {
    Console.print("refused: {problem}")
    return
  }

  for outcome in bakery.order_all([sourdough], ahead: ahead) {
    match outcome {
      :ordered(order) => Console.print("start {order.trays} trays, for a need of {order.need}")
      else => Console.print("no order: {outcome}")
    }
  }
}
```
```text
start 6 trays, for a need of 62
```

`DaysAhead(n)` fails with `InvalidDaysAhead { count: n }` for any other number, so the calls themselves
never fail. There are two limits:
- **The coming week is assumed to have the same open days as the last.** The trend takes one step for
  the day asked about, and one more for each day in between if the product was on sale exactly seven days
  before that one, even if it sold none or sold out. So just after a holiday, it takes fewer steps.
- **The misses are for one day ahead.** The settings, the typical error and the margin all go by them.
  So further out, the typical error may be too low, and you may get less cover than you ask for.

## What sales can't tell it
- **A sold-out day's demand is only an estimate.** Nobody counted the customers who left with nothing,
  so if you ran out early, the real demand may have been much higher.
- **A short history can't deliver a very high cover.** The margin is never more than the largest of
  its n misses, which is enough on about n days in n + 1. So 7 misses give about 88% at most, 13 give
  93% and 52 give 98%, whatever you ask for.
- **A new product's first week weighs heavily on its early forecasts,** since it sets each weekday's
  season. An opening day of 200 and then 13 days of 40 give 189 ± 61.
- **A new product's busiest weekday gets less cover than you ask for during its first 14 weeks.** Until
  then, the margin goes by the misses of all weekdays, and the quieter ones miss by less.
- **Take a special order off that day's sales.** Otherwise it counts as ordinary demand, and two in a
  row look like a new level. After two years of 20 a day, two days of 500 give 543 ± 18.

## How it forecasts
- **The model** is additive: level + steps × trend + the season of the weekday asked about, where
  tomorrow is one step. It's computed in F32, which multiplies, adds the level and then adds the season.
  A forecast below zero is given as 0, and none is rounded to whole units.
- **Closed days** in a history teach it nothing. The weekdays move on, and the level and the trend
  wait. Use `:closed` for any day when the product wasn't on offer, and `:sold(0)` when nobody
  bought it.
- **A sold-out day,** `:sold_out(units)`, counts as the larger of two numbers. One is its units plus
  their square root, rounded down, and 4,294,967,295 at most. The other is the middle one of what the
  days 7, 14 and 21 days earlier count as, skipping any that's closed or before the history: the lower
  of two, or 0 with none. It's then treated as a day that sold that amount, except that the limits on
  a forecast and on a need go by the units really sold.
- **Starting values.** The trend starts at 0. The first open day of each weekday sets that weekday's
  season, and isn't scored.
- **The best fit** has the least squared error when it forecasts each of the other open days from the
  days before it. A tie goes to the first settings in the list. `typical_error` is the root mean
  square of those misses. The settings were picked on the same days, so it's optimistic for a short
  history.

| Flag, in the order they're checked | When |
|-|-|
| `:too_short(days)` | Fewer than 7 days can be scored, and `days` is the shortfall in scored days, so it stays at 7 through the first week. A daily product needs 14 days, and one that's only sold on Saturdays needs 8 Saturdays. |
| `:unseen_weekday` | The product has never been on sale on the weekday asked about. |
| `:stale(days)` | It was last on sale on that weekday `days` before the day asked about, and that's more than 91, so 98, 105 and so on. `:sold(0)` counts as on sale, and other weekdays don't count. Once that weekday has been open again, the whole history is used, old sales included. |
| `:unstable` | The best fit is wild: its units or its typical error is more than three times the most that the product really sold on any day, worked out in F32. A worse fit never takes its place. Or else the errors overflowed with every setting. |

## Speed
Each vector lane carries one product, sixteen to a batch, and batches are spread over the cores.
Most settings are never run. Four fixed ones go through the days forward and backward, and their sums
put a floor under the error of every other ([FLOORS.md](FLOORS.md)). Each lane then runs its own
settings, lowest floor first, until the next floor is above its best error. For ordinary sales that
takes about a dozen of the 300, and the answers are those of trying them all.

A chain's nightly run has 300 shops, each with 2,000 products and up to two years of sales. On a
shared AMD EPYC, its calls take this long in all:

| | One core | Four cores |
|-|-|-|
| With AVX-512 | 1.6 s | 0.7 s |
| With AVX2 | 3.5 s | 1.2 s |

The plain version takes 1.3 s for each shop. A call needs about 300 KB for each core, which grows
with the longest history.

As orders, and with a fifth of its open days sold out, the run takes about three times as long: 2.9 s
on four cores of an Intel Xeon with AVX-512, where the forecasts above take 1.0 s, and 8.9 s on one.
`order_all` also holds a copy of the histories while it runs, which is about 7 MB for a shop.

A batch is slower if its floors can't tell the settings apart, as when they all tie, or when sales
are so large and steady that F32's rounding is much of the error. Then every setting may be run,
which takes about ten times as long.

Your own settings can be slower still if some have a season weight of 0. On sales that almost never
change, their misses fade into subnormal numbers, which some processors are slow at. With 343 settings
and 2,000 such products, a call took 2.4 s on one Intel core with AVX2, against 0.045 s for ordinary
sales.

To measure it yourself: `stet build bench/nightly.stet -o tmp/nightly && tmp/nightly`, or
`tmp/nightly orders`. bench/main.stet times other sales, beside the plain version.

## What's proved
These rules hold for any days ahead and any list of settings that isn't empty, with or without sold-out
days. The *plain version* (plain.stet) takes one product at a time, and tries every setting.

**Both calls**
- They end without a panic, unless memory runs out, and give one answer for each product.
- `Product(…)` and `DaysAhead(…)` fail exactly when a number is out of range, and otherwise keep what
  they're given.

**Forecasts**
- A forecast's settings are from the list. For those settings, its units and its typical error are
  exactly the plain version's, whatever else is in the call.
- Neither number is ever negative, infinite or NaN, or more than three times the most that the product
  really sold in a day, worked out in F32.
- `:too_short`, `:unseen_weekday` and `:stale` are given exactly when the table above says, and their
  `days` are right. A product with 14 open days is never too short.
- There's no forecast for a day if the product wasn't on sale on its weekday in the 91 days before it.
- A product with none of those three flags gets a forecast or `:unstable`. It's always `:unstable` if
  every setting overflows, and otherwise only if some setting in the list gives a wild fit.
- A product that sells the same amounts each week is never `:unstable`. Any forecast for it is exactly
  its usual amount for the weekday asked about, however its closed days fall. Amounts above 16,777,216
  are rounded to F32. A sold-out day goes by what it counts as, so selling out at the usual 80 counts as
  88, which isn't the same amount.

**Orders**
- Each answer has exactly the forecast or the flag that `forecast_all` gives for the same histories,
  settings and days ahead.
- For that forecast, the need and the trays are exactly what "Orders" says, and the plain version's.
- The need is from 0 to twice the most really sold in a day, in the 91 days before the day asked about.
  So a product that nobody bought in that time gets no trays.
- The trays are never more than `max_trays`, and one tray fewer wouldn't hold the need. Unless they're
  at `max_trays`, they hold all of it.
- Raising a product's cover, and changing nothing else, never gets it a smaller need or fewer trays.

**The choice of settings: proved for up to 24 settings, but not for the default 300**
- No settings in the list fit better than the chosen ones, and a tie goes to the first.
- `:unstable` is given exactly when the table says.
- A product's whole answer is what the plain version gives it alone.
- Its forecasts for different days ahead have the same settings and the same typical error.
- A product that's only ever on sale on one weekday gets the same forecast, flag, need and trays for
  that day with the same sales, however many days ahead you ask.

With more than 24 settings, the search skips those whose *floor*, a lower bound on their error, rules
them out. These five rules are then proved only if no floor is too high, which is argued by hand and
tested. If one were too high, a product could get the wrong one of a tie, or a fit that's worse by any
amount. Its answer could also depend on the other products, or be `:unstable` when it shouldn't, or the
reverse. The other rules above would still hold.

The proofs take Stet's own library and its parallel loops on trust. The claims are at the top of
`forecast_all` and `order_all`, and in proved.stet. demand.stet says what a day counts as, model.stet
says what the right answer is, layout.stet says where a batch keeps each day, and the lemmas are in proofs/.
To read a file without its proofs, run `stet doc FILE --code`.

## What's only tested
- **A floor is never too high.** FLOORS.md argues that by hand, rounding included. floors.tests tries
  it on generated sales, and test/hunt.sh climbs toward sales that would break it. Real sales seldom
  need the whole of an allowance for rounding, so floors.tests also holds each one to the formula in
  FLOORS.md. That catches one that's lost, but not a mistake in the argument.
- Each product gets the plain version's outcome and order with more than 24 settings. That's tested on
  generated batches, and by test/full_size.sh on the built vector code at full size, with and without
  AVX-512.
- With more than 24 settings, every day ahead gets the same settings and typical error, and a product
  that's sold on one weekday gets the same order however early you ask.
- A call without `ahead` is for 1 day ahead.
- The plain version agrees with the textbook's equations in F64, on sales with no closed days.
- For sales that vary and never sell out, closing before the first sale or for whole weeks doesn't change
  tomorrow's forecast, unless it makes that weekday stale. It can change a later day's steps of trend, and
  the need's limit. With sold-out days, closed weeks can change any forecast a lot, since such a day only
  goes by the three weeks before it.
- A cover is about what you get. That's only tried at 80, for tomorrow and with one fixed setting, on
  made-up demand that's steady, by baking each order for half a year.
- A program that uses the package can be released. slow/release.sh releases the three above, and one
  that makes every call, each from an empty project. It takes minutes, so `stet test --scripts` leaves it
  out: run it by hand after a change to the code or its claims.
  None of those programs has claims of its own. One of yours that rests on what `forecast_all` claims of
  its numbers may not be provable in your project, and `must not panic` isn't. `tested claim` and
  `must only panic explicitly` both work.
- `grid` and `default_grid` have every combination, in order.
- The speed. test/full_size.sh checks the time, and floors.tests that the floors rule out most
  settings.

## What's checked at run time
An empty list of settings panics, and so does `Weight(x)` for a number outside 0 to 1.
