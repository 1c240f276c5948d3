#!/bin/sh
# Other tests run vector code a lane at a time. This one runs the real instructions, with and without
# AVX-512, on 2,000 products, 730 days and 300 settings, and checks each answer and the time.
# It also checks the answers for 100 products with a caller's own 729 settings, and the orders
# for a shop that often sells out. A chain has 300 of those, which have to take under a minute.
# Some of the forecasts and orders are checked again for a later day.
set -e

work=$(mktemp -d)
trap 'rm -rf "$work"' EXIT

for flag in "" --no-avx512; do
  stet build bench/main.stet $flag -o "$work/bench"
  "$work/bench" > "$work/report" || { cat "$work/report"; exit 1; }
  cat "$work/report"

  ms=$(sed -n 's/^full histories: \([0-9]*\) ms,.* of 2000 not flagged$/\1/p' "$work/report")
  test "$ms" -lt 5000

  ms=$(sed -n 's/^full histories, 7 days ahead: \([0-9]*\) ms,.* of 2000 not flagged$/\1/p' "$work/report")
  test "$ms" -lt 5000

  # A flag has no numbers to compare, so most of each run's answers have to be real ones.
  awk '$(NF - 4) * 2 <= $(NF - 2) { print "mostly flags: " $0; exit 1 }' "$work/report"
done

stet build bench/nightly.stet -o "$work/nightly"
"$work/nightly" orders 30 > "$work/report"
cat "$work/report"

ms=$(sed -n 's/^30 shops: \([0-9]*\) ms,.*$/\1/p' "$work/report")
test "$ms" -lt 6000
