# Reviews

## 2027-01-07, at 10b83d2
I found no bug in the code, and one wrong promise in README.md. Histories below are oldest first, 10! is
a day that sold out at 10, and the settings are the default ones.

### What I tried
- A caller that imports the package, built with and without AVX-512, against a separate C version of
  README.md's rules. About 600,000 products got the same forecast, settings, need, trays or flag, to
  the last bit. They had up to 3,000 days, sales up to 4,294,967,295, ties, closures, late weekdays and
  sell-outs, at 1 to 7 days ahead. The settings were the default ones, or 1 to 1,100 others, with weights
  of 0, -0, 1 and subnormal ones. Tray sizes and limits went up to the largest Int.
- 10,000 rounds of bench/hunt.stet found no floor that's too high.
- Times: 2,000 products by 730 days took under 50 ms, even when all the settings tie. A million days,
  300,000 products and 100,000 settings each took under 2 s. The nightly run took 0.9 s, or 2.8 s as orders.
- README.md's three programs, the demo, empty input, and numbers that are out of range.

### The wrong promise
README.md said that closing for whole weeks changes nothing, unless a weekday goes stale. That's false
with sold-out days. 28 days of 100 and then 7 of 10! give 100 ± 0, so by that sentence, 21 closed days
between the two should too. They give 11.65 ± 16.51, and a need of 13 at cover 90. The code follows the
owner's rule for a sold-out day, so I corrected the sentence. See also question 3.

### For the owner to decide
Each of these follows the rules as you gave them, and comes with no flag.
1. **Should a product that's sold on few weekdays take a step of trend for every day ahead?** Its trend
   is learned per open day. A Saturday loaf sells 120, 115 and so on down to 25, over 20 weeks, so the
   next is 20. Asked the day before, it gets 20.09. Three days before, it gets 10.27, and seven days
   before, 0 with no trays. Each is ± 2.05. One that rises from 100 to 195 gets 229.37 a week ahead, for
   a true 200. README.md says that the days in between are assumed open, but not how much that can cost.
2. **Should a sold-out day's estimate ever fade?** It doesn't while the product keeps selling out. 56
   days of 20, a fortnight of 200 and then a year of 20! give 199.61 ± 8.75, and a need of 200 at cover
   90. It can stick at 0 too: 14 days of 0 and then a year of 0!, as when I bake my order of nothing,
   need 0 at cover 99.
3. **Should a sold-out day look back past a holiday?** After three closed weeks it has no earlier days
   to go by, so running out early in the reopening week counts as low demand, as in the case above.
4. **Should one open day bring back sales of any age?** A Sunday of 500, then 103 closed Sundays and one
   of 20, with 20 on all other days, gives 467.98 ± 19.22 for the next Sunday, and a need of 477 at cover 90.
5. **Is less cover further ahead acceptable?** On a year of made-up demand that drifts by 3% a day, a cover
   of 90 was enough on 91% of days at 1 day ahead, 88% at 3 and 84% at 7. Steady demand got 92% at each.
6. **Is a warning enough for special orders?** README.md's case still holds: two years of 20 and then two
   days of 500 give 543.15 ± 17.83.

### Not covered
That a floor is never too high is still only argued and tested, as you chose. I didn't check FLOORS.md's
argument line by line.
