# Speed
Each vector lane carries one product, sixteen to a batch, and batches are spread over the cores.
Most settings are never run. Four fixed ones go through the days forward and backward, and their sums
put a floor under the error of every other ([FLOORS.md](../FLOORS.md)). Each lane then runs its own
settings, lowest floor first, until the next floor is above its best error. For ordinary sales that
takes about a dozen of the 300.

## Timings and memory
A chain's nightly run has 300 shops, each with 2,000 products and up to two years of sales. On a
shared AMD EPYC, its calls take this long in all:

| | One core | Four cores |
|-|-|-|
| With AVX-512 | 1.6 s | 0.7 s |
| With AVX2 | 3.5 s | 1.2 s |

The plain version takes 1.3 s for each shop. A call needs about 300 KB for each core, which grows
with the longest history.

As orders, and with a fifth of its open days sold out, the run takes about three times as long: 2.9 s
on four cores of an Intel Xeon with AVX-512, where the forecasts above take 1.0 s, and 8.9 s on one.
`order_all` also holds a copy of the histories while it runs, which is about 7 MB for a shop.

To measure it yourself, run `stet build bench/nightly.stet -o tmp/nightly && tmp/nightly`, or
`tmp/nightly orders`. bench/main.stet times other sales, beside the plain version.

## Slow cases
A batch is slower if its floors can't tell the settings apart, as when they all tie, or when sales
are so large and steady that F32's rounding is much of the error. Then every setting may be run,
which takes about ten times as long.

Your own settings can be slower still if some have a season weight of 0. On sales that almost never
change, their misses fade into subnormal numbers, which some processors are slow at. With 343 settings
and 2,000 such products, a call took 2.4 s on one Intel core with AVX2, against 0.045 s for ordinary
sales.
