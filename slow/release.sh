#!/bin/sh
# Ships programs as a user would: each is released from an empty project that has added this package.
# That proves some of the package's claims again, and can fail where its own proofs all pass.
# It takes minutes unless stet's cache has these proofs. Run it from the package's folder.
set -e

package=$PWD
work=$(mktemp -d)
trap 'rm -rf "$work"' EXIT

mkdir -p "$work/empty/src"
head -n 1 package.stet > "$work/empty/package.stet"
(cd "$work/empty" && stet add "$package" shop/bakery)

# Releases NAME.stet, and checks that the released program prints NAME.text.
ship() (
  cp -R "$work/empty" "$work/$1"
  cd "$work/$1"
  cp "../$1.stet" src/main.stet
  stet release > log 2>&1 || { cat log; exit 1; }
  out/main > printed
  diff "../$1.text" printed
  echo "$1 was released"
)

# Each program in README.md is followed by what it prints.
awk -v work="$work" '
  /^```stet$/ { file = work "/example" ++count ".stet"; next }
  /^```text$/ { file = work "/example" count ".text"; next }
  /^```/ { file = ""; next }
  file { print > file }
' README.md

test -f "$work/example3.stet"

# A release only looks at the code that a program reaches, so this one reaches all of it. Its numbers
# depend on its arguments, so that no proof can lean on them.
cat > "$work/every_call.stet" <<'END'
import shop/bakery { Day, DaysAhead, Product, Weight }

fn main() {
  one = 1 + Env.args().size
  history = List.filled(14 * one, Day.sold(30))
  weight = Weight.of(1.0 / F32(one)) else return
  settings = bakery.grid([weight], [weight], [weight]) + bakery.default_grid
  ahead = DaysAhead(7 * one)
  product = Product(history, cover: 90 * one, tray_size: 12 * one, max_trays: 5 * one)

  for outcome in bakery.forecast_all([history], settings, ahead) {
    if outcome is :fitted(forecast) { Console.print("{forecast.units}") }
  }

  for outcome in bakery.order_all([product], settings, ahead) {
    if outcome is :ordered(order) { Console.print("{order.trays}") }
  }
}
END
printf '30\n3\n' > "$work/every_call.text"

for name in $(sed -n 's/^pub fn \([a-z_]*\).*/\1/p' bakery.stet); do
  grep -q "bakery\.$name(" "$work/every_call.stet" || { echo "no call of $name is released"; exit 1; }
done

for program in "$work"/*.stet; do ship "$(basename "$program" .stet)"; done
