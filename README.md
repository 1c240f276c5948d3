# bakery
A Stet package that forecasts tomorrow's demand for each of a bakery's products, by Holt-Winters
smoothing with a weekly season. It tries 300 smoothing settings against each product's past sales,
and returns the best, with their forecast and typical error.

## Using it
Add this folder to your project with `stet add DIR shop/bakery`, and then:

```stet
import shop/bakery { Day }

fn main() {
  // A history has an item for every calendar day, oldest first, and ends today.
  week: List<Day> = [:sold(80), :sold(62), :closed, :sold(40), :sold(38), :sold(44), :sold(55)]

  for outcome in bakery.forecast_all([week + week + week, week]) {
    match outcome {
      :fitted(forecast) => Console.print("bake {forecast.units} ± {forecast.typical_error}")
      :too_short(days) => Console.print("needs at least {days} more days of sales")
      :unseen_weekday => Console.print("never sold on tomorrow's weekday")
      :unstable => Console.print("none of the settings fit")
    }
  }
}
```
```text
bake 80 ± 0
needs at least 7 more days of sales
```

Pass all your products in one call. Their histories may differ in length. To try settings of your
own, pass a second argument such as `bakery.grid([0.1, 0.3], [0.0, 0.05], [0.1, 0.2])`, which gives
the weights, from 0 to 1, for the level, the trend and the season. An empty list of settings panics.

demo/main.stet prints a small shop's baking list: `stet build demo/main.stet -o tmp/demo && tmp/demo`.

## How it forecasts
- **The model** is additive: level + trend + the weekday's season. It's computed in F32. A forecast
  below zero is given as 0, and none is rounded to whole units.
- **Closed days** teach it nothing. The weekdays move on, and the level and the trend wait. Use
  `:closed` for any day when the product wasn't on offer, and `:sold(0)` when nobody bought it.
- **Starting values.** The trend starts at 0. The first open day of each weekday sets that weekday's
  season, and isn't scored.
- **The best fit** has the least squared error when it forecasts each of the other open days from the
  days before it. A tie goes to the first settings in the list. `typical_error` is the root mean
  square of those misses. The settings were picked on the same days, so it's optimistic for a short
  history.

| Flag, in the order they're checked | When |
|-|-|
| `:too_short(days)` | Fewer than 7 days can be scored, and `days` is the shortfall. A daily product needs 14 days, and one that's only sold on Saturdays needs 8 Saturdays. |
| `:unseen_weekday` | The product has never been on sale on tomorrow's weekday. |
| `:unstable` | The errors overflowed with every setting. It takes a long history and a list of settings that all overreact. |

## Speed
Each vector lane carries one product, sixteen to a batch. Four settings go through the days together,
and batches are spread over the cores. For 2,000 products, 730 days and 300 settings, on a Xeon with
AVX-512:

| Plain version | One core | Four cores |
|-|-|-|
| 1.8 s | 0.08 s | 0.02 s |

To measure it yourself: `stet build bench/main.stet -o tmp/bench && tmp/bench`.

## What's proved
For every call of `forecast_all` that returns:
- There's one outcome for each history.
- A forecast is never negative, infinite or NaN. That holds because it's checked on every call.
- A history is flagged as too short exactly when fewer than 7 of its days can be scored, and the
  shortfall is right. One with 14 open days never is.
- A forecast is only given for a weekday that the product has been on sale on.

## What's only tested
- Each product gets exactly the outcome that the plain version (plain.stet) gives it alone, ties
  included, whatever shares its batch. That's tested on generated batches, and by test/full_size.sh
  on the built vector code at full size, with and without AVX-512. That script also checks the time.
- The settings are the best of those tried, and the forecast and the error agree with the textbook's
  equations in F64.
- Closed days don't lower a forecast or shift its weekdays.
- `:unseen_weekday` and `:unstable` are only given for the reasons above.

Some indexes are checked at run time, so it isn't proved that a call can't panic.
