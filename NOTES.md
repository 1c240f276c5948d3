# Notes

## Open questions
- Should a day that sold out count as demand? SPEC.md gives only sales, so they stand for demand,
  and a product that often sells out is forecast too low.

## Rules that must always hold
1. My product gets exactly the settings, forecast and typical error that the plain version gives it
   alone, whatever else is in the batch and wherever it stands in it.
2. No settings in the list fit my sales better than the ones I get, and of those that tie, I get
   the first.
3. I'm never told to bake a negative amount, or one that isn't a number.
4. A history that's too short is flagged and gets no forecast, and one that's long enough is never
   flagged as too short.
5. A day when the shop was closed doesn't count as a day when nobody wanted bread, and doesn't
   shift my weekdays.
6. Two thousand products, two years and a few hundred settings take seconds at most.

## Other rules
- A history is never too old: after a long closure, the forecast carries on from the last open day.
- Misses are scored before a negative forecast is raised to 0, so a dying product's typical error
  can be a little high.
- An unusually large order counts like any other day's sales.
- Ties are exact ties of the F32 sum of squared errors, with no tolerance.
