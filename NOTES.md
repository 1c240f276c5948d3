# Notes

## Open questions
None.

## Rules that must always hold
1. My product gets exactly the settings, forecast and typical error that the plain version gives it
   alone, whatever else is in the batch and wherever it stands in it.
2. No settings in the list fit my sales better than the ones I get, and of those that tie, I get
   the first.
3. I'm never told to bake a negative amount, or one that isn't a number.
4. A history that's too short is flagged and gets no forecast, and one that's long enough is never
   flagged as too short.
5. A day when the shop was closed doesn't count as a day when nobody wanted bread, and doesn't
   shift my weekdays.
6. Two thousand products, two years and a few hundred settings take seconds at most. So does a
   chain's nightly run, as orders and with a fifth of its days sold out.
7. I never get a forecast for a day if my product wasn't on sale on its weekday in the 91 days before it.
8. Whatever settings I give, neither my forecast nor its typical error is more than three times the
   most that I've really sold in a day, whatever a sold-out day counts as.
9. Rules 7 and 8 only withhold forecasts, and never change one. Old sales aren't dropped, numbers
   aren't capped, and a worse fit never takes the best one's place.
10. I'm never told to bake more than my most trays, or a tray that my need doesn't call for. Short of
    that limit, the trays hold my whole need.
11. Asking for more cover never gets me fewer trays.
12. My order carries exactly the forecast or flag that the forecasting call gives. Its need and its
    trays are the plain version's.
13. My need is from 0 to exactly twice the most that I really sold in a day, in the 91 days before the
    day that I ask about, and isn't cut to fit my most trays.
14. Every rule here also holds with sold-out days. Such a day is an open day, and except in rules 8
    and 13, it's treated as one that sold what it counts as.
15. Every rule here holds for any day from 1 to 7 days ahead. Any other number of days is refused,
    without a crash.
16. A call that doesn't say how many days ahead is for tomorrow, and can't be refused. Asking for 1 day
    ahead gives exactly its answers.
17. My product's forecasts for different days ahead all have the same settings and the same typical
    error.
18. If my product sells the same amounts each week, any forecast is exactly its usual amount for the
    weekday that I asked about.
19. A program that makes any of the package's calls can be released, with nothing extra for me to write
    or copy.
20. If I sell a product on one weekday only, and ask about the same day with the same sales, I get the
    same answer however many days ahead I ask.
21. A forecast for tomorrow takes exactly one step of trend, whichever days were closed.

## Other rules
- Misses are scored before a negative forecast is raised to 0, so a dying product's typical error
  can be a little high.
- Rule 8's limit is applied after a negative forecast is raised to 0, so a fit that's far below zero
  is only flagged if its typical error is over the limit.
- Closed days count toward rule 13's 91, so after a long closure, the need's limit goes by just the
  days since reopening.
- Ties are exact ties of the F32 sum of squared errors, with no tolerance.
- A cover, a tray size or a most trays that's out of range is refused when the product is made, so it
  can't cost the other products their orders. If several are wrong, the first in that order is named.
- Each day ahead is flagged or not by itself. A steep trend can be forecast for tomorrow, and be
  `:unstable` for a later day, where it has passed rule 8's limit.
