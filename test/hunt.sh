#!/bin/sh
# Hunts for a floor that's too high, on the built vector code. Give bench/hunt.stet more rounds for a
# longer hunt.
set -e

work=$(mktemp -d)
trap 'rm -rf "$work"' EXIT

stet build bench/hunt.stet -o "$work/hunt"
"$work/hunt" 500
