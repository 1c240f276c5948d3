# Reviews
Each review describes the package as it was at its commit. The owner has since answered questions 1 to 10:
the rules changed for 1, 7 and 8, README.md warns of 9 and 10, and 2 to 6 are accepted as they are. The
second review's bug is fixed.

## 2027-01-07, at 10b83d2
I found no bug in the code, and one wrong promise in README.md. Histories below are oldest first, 10! is
a day that sold out at 10, and the settings are the default ones.

### What I tried
- A caller that imports the package, built with and without AVX-512, against a separate C version of
  README.md's rules. About 600,000 products got the same forecast, settings, need, trays or flag, to
  the last bit. They had up to 3,000 days, sales up to 4,294,967,295, ties, closures, late weekdays and
  sell-outs, at 1 to 7 days ahead. The settings were the default ones, or 1 to 1,100 others, with weights
  of 0, -0, 1 and subnormal ones. Tray sizes and limits went up to the largest Int.
- 10,000 rounds of bench/hunt.stet found no floor that's too high.
- Times: 2,000 products by 730 days took under 50 ms, even when all the settings tie. A million days,
  300,000 products and 100,000 settings each took under 2 s. The nightly run took 0.9 s, or 2.8 s as orders.
- README.md's three programs, the demo, empty input, and numbers that are out of range.

### The wrong promise
README.md said that closing for whole weeks changes nothing, unless a weekday goes stale. That's false
with sold-out days. 28 days of 100 and then 7 of 10! give 100 ± 0, so by that sentence, 21 closed days
between the two should too. They give 11.65 ± 16.51, and a need of 13 at cover 90. The code follows the
owner's rule for a sold-out day, so I corrected the sentence. See also question 3.

### For the owner to decide
Each of these follows the rules as you gave them, and comes with no flag.
1. **Should a product that's sold on few weekdays take a step of trend for every day ahead?** Its trend
   is learned per open day. A Saturday loaf sells 120, 115 and so on down to 25, over 20 weeks, so the
   next is 20. Asked the day before, it gets 20.09. Three days before, it gets 10.27, and seven days
   before, 0 with no trays. Each is ± 2.05. One that rises from 100 to 195 gets 229.37 a week ahead, for
   a true 200. README.md says that the days in between are assumed open, but not how much that can cost.
2. **Should a sold-out day's estimate ever fade?** It doesn't while the product keeps selling out. 56
   days of 20, a fortnight of 200 and then a year of 20! give 199.61 ± 8.75, and a need of 200 at cover
   90. It can stick at 0 too: 14 days of 0 and then a year of 0!, as when I bake my order of nothing,
   need 0 at cover 99.
3. **Should a sold-out day look back past a holiday?** After three closed weeks it has no earlier days
   to go by, so running out early in the reopening week counts as low demand, as in the case above.
4. **Should one open day bring back sales of any age?** A Sunday of 500, then 103 closed Sundays and one
   of 20, with 20 on all other days, gives 467.98 ± 19.22 for the next Sunday, and a need of 477 at cover 90.
5. **Is less cover further ahead acceptable?** On a year of made-up demand that drifts by 3% a day, a cover
   of 90 was enough on 91% of days at 1 day ahead, 88% at 3 and 84% at 7. Steady demand got 92% at each.
6. **Is a warning enough for special orders?** README.md's case still holds: two years of 20 and then two
   days of 500 give 543.15 ± 17.83.

### Not covered
That a floor is never too high is still only argued and tested, as you chose. I didn't check FLOORS.md's
argument line by line.

## 2027-01-07, a second review, at 50e29a8
I found one bug, which stops a program that orders from being shipped. I found no wrong forecast or order.

### Bug: a program that calls `order_all` can't be released
- **Input.** In an empty project, run `stet add DIR shop/bakery`, and save README.md's program under
  "Orders" as src/main.stet. Then run `stet check --fix`, `stet accept` and `stet release`. This was with
  stet 20270105-b000e3838.
- **The right answer** is a release in out/. SPEC.md asks for a package that ordering programs import,
  this is README.md's own program, and a release is how a Stet program ships. It has no claims of its own.
- **What it did.** After about two minutes it exits with 1, and builds nothing:

      The release wasn't built.
      release: FAILED: 4 claims aren't proved (deps/shop.bakery/bakery.stet:279,
      deps/shop.bakery/proofs/bakery.stet:136, deps/shop.bakery/proofs/bakery.stet:142 and 1 more).

  The fourth is proofs/model.stet:68.
- **How far it goes.** The program under "Up to a week ahead" fails the same way, and so does one in a
  project from `stet new DIR tool`. It already failed at 2b5f787, before days ahead were added. Programs
  that only call `forecast_all` are released, with or without `ahead`.
- **What doesn't help:** `--thorough`, `--fresh`, `--no-tests`, running `stet prove deps` first, or copying
  proofs/found/ into the program. `stet build` works, and prints the right order, but isn't for shipping.
- **Nothing here shows it.** In this folder, `stet prove --thorough`, `stet release` and a release of the
  demo all pass. So does `stet prove deps` in the failing program. I didn't work out whether the package
  or the toolchain is at fault.

### What else I tried
- FLOORS.md, read against floors.stet and probes.stet. I worked through the sum for r and the telescoping
  sums, and they're right. I saw no gap in the allowances for rounding, but didn't derive their constants.
- Floors where bench/hunt.stet doesn't go: 420,000 histories in batches of mixed lengths, up to 65,540
  days, with spikes, steps, waves and late weekdays. For a quarter of them, the hunt also changed closures
  and sell-outs. The closest floor was 0.99995 of its error.
- 187,000 products with 25 to 700 settings that nearly tie, with and without AVX-512. Each got the plain
  version's answer.
- 60 shops' orders, called from a parallel loop, from tasks and one product at a time, were all the same.
- The nightly run has the same answers as at 2b5f787, in about the same time and memory.
- Fifteen kinds of sales, such as standing orders and dead lines. The slowest 2,000 took 0.3 s on one core.
- A caller can't get around `Product(…)` or `DaysAhead(…)` to pass a number that's out of range.
- Baking each order for two years, with the default settings, at covers from 10 to 99. In the second year,
  steady demand of 10 to 500 a day never got more than a point less cover than was asked for.

### For the owner to decide
These add to the six above. Each follows the rules as they stand, and comes with no flag. The settings are
the default ones, and trays hold 12.

7. **Should a margin shrink when sales do?** It goes by misses up to a year old, whatever sold then. Take a
   year that goes 160, 180, 200, 220, 240, over and over, and then 26 weeks that sell 0 every day. The
   forecast is 0, but at cover 90 the need is 41, which is 4 trays. After 52 such weeks it's still 1 tray.
   With 26 weeks of 20 instead, the need is 60.
8. **Should one big day set a weekday's orders for a year?** From cover 97 up, the margin is the largest
   miss. Take a year of 100, a Christmas Eve of 600, and then 100 again. That weekday needs 606 at cover 97
   when it comes 27 weeks later, and 602 a year later. At cover 96, it needs 106 and 100.
9. **Is less cover acceptable on a new product's busiest day?** For its first 14 weeks, the margin goes by
   all weekdays. With made-up demand of about 200 on Saturdays and 40 on other days, a cover of 90 was
   enough on 74% of the Saturdays in weeks 3 to 13 with trays of 1, or 80% with trays of 12. For the rest of
   the year it was 92%, with trays of 1. README.md's warning about short histories doesn't cover this.
10. **Should a new product's first week count for so much?** It sets the seasons. An opening day of 200
    and then 13 days of 40 give 189.33 ± 60.54, and a need of 193 at cover 90. A steady rise of 10, 12 and so
    on to 36 gives 24.22 ± 5.31, where the next is 38.
