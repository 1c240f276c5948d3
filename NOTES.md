# Notes

## Open questions
None.

## Rules that must always hold
1. My product gets exactly the settings, forecast, typical error, need and trays that the plain version
   gives it alone, whatever else is in the batch and wherever it stands in it. Its order carries exactly
   the forecast or flag that the forecasting call gives.
2. No settings in the list fit my sales better than the ones I get, and of those that tie, I get
   the first.
3. I'm never told to bake a negative amount, or one that isn't a number.
4. A history that's too short is flagged and gets no forecast, and one that's long enough is never
   flagged as too short.
5. A day when the shop was closed doesn't count as a day when nobody wanted bread, and doesn't shift my
   weekdays. If my product sells the same amounts each week, any forecast is exactly its usual amount
   for the weekday that I asked about.
6. I never get a forecast for a day if my product wasn't on sale on its weekday in the 91 days before it.
   Nor do I get one whose units or typical error is more than three times the most that I've really sold
   in a day, whatever settings I give. Both limits only withhold a forecast: old sales aren't dropped,
   numbers aren't capped, and a worse fit never takes the best one's place.
7. My need is from 0 to exactly twice the most that I really sold in a day, in the 91 days before the
   day that I ask about, and isn't cut to fit my most trays.
8. I'm never told to bake more than my most trays, or a tray that my need doesn't call for. Short of
   that limit, the trays hold my whole need.
9. Asking for more cover never gets me fewer trays.
10. A call is for tomorrow, and can't be refused, unless I say how many days ahead. Asking for 1 day
    ahead gives exactly the same answers, and a number outside 1 to 7 is refused without a crash.
11. My product's forecasts for different days ahead all have the same settings and the same typical
    error.
12. If I sell a product on one weekday only, and ask about the same day with the same sales, I get the
    same answer however many days ahead I ask.
13. Two thousand products, two years and a few hundred settings take seconds at most. So does a
    chain's nightly run, as orders and with a fifth of its days sold out.
14. A program that makes any of the package's calls can be released, with nothing extra for me to write
    or copy.
15. Every rule here holds for any day from 1 to 7 days ahead, and with sold-out days. Such a day is an
    open day, and except where a rule says "really sold", it's treated as one that sold what it counts as.

## Other rules
- Misses are scored before a negative forecast is raised to 0, so a dying product's typical error
  can be a little high.
- The limit of three times the most really sold is applied after a negative forecast is raised to 0, so
  a fit that's far below zero is only flagged if its typical error is over the limit.
- Closed days count toward the need's 91 days, so after a long closure, its limit goes by just the
  days since reopening.
- Ties are exact ties of the F32 sum of squared errors, with no tolerance.
- If several of a product's numbers are out of range, the refusal names the first of the cover, the
  tray size and the most trays.
- Each day ahead is flagged or not by itself. A steep trend can be forecast for tomorrow, and be
  `:unstable` for a later day, where it has passed three times the most really sold.
