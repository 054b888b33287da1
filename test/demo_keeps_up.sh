#!/bin/sh
# Runs the demo at full size. It exits with 1 if the world is damaged or garbage is left.
. test/checks.inc
stet build demo/main.stet -o "$work/demo"
"$work/demo" > "$work/report"
cat "$work/report"

count() { sed -n "s/^$1  *//p" "$work/report" | tr -d ,; }

[ "$(count 'live objects')" -ge 300000 ]
[ "$(count 'link updates')" -ge 10000000 ]

# The steps between ticks kept up, and each of them was small.
[ "$(count 'cities abandoned')" -eq 500 ]
[ "$(count 'cities reclaimed')" -ge 400 ]
[ "$(count 'most cars in use')" -le $((2 * $(count 'cars at the start'))) ]
[ "$(count 'most bytes moved in a step')" -lt $((3 * 16384)) ]
