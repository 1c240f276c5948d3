#!/bin/sh
# Ships programs as a user would: each is released from an empty project that has added this package.
# That proves some of the package's claims again, and can fail where its own proofs all pass.
set -e

package=$PWD
work=$(mktemp -d)
trap 'rm -rf "$work"' EXIT

# Releases NAME.stet, and checks that the released program prints NAME.text.
ship() (
  mkdir -p "$work/$1/src"
  cd "$work/$1"
  head -n 1 "$package/package.stet" > package.stet
  cp "../$1.stet" src/main.stet
  { stet add "$package" shop/bakery && stet release; } > log 2>&1 || { cat log; exit 1; }
  out/main > printed
  diff "../$1.text" printed
  echo "$1 was released"
)

# Each program in README.md is followed by what it prints.
awk -v work="$work" '
  /^```stet$/ { file = work "/example" ++count ".stet"; next }
  /^```text$/ { file = work "/example" count ".text"; next }
  /^```/ { file = ""; next }
  file { print > file }
' README.md

test -f "$work/example3.stet"
for program in "$work"/example*.stet; do ship "$(basename "$program" .stet)"; done
