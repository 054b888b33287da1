#!/bin/sh
# Checks in drawn games that `trim` needs room for copies of the tables that it keeps, and at most
# 64 MB more. Each game has a process of its own, so that no other has raised the peak.
. test/checks.inc
skip_unless_linux
build headroom

games=60
for seed in $(seq $games); do "$work/headroom" --seed "$seed"; done > "$work/needs"
field beyond_copies "$work/needs" | awk -v games=$games '
  $1 > most { most = $1 }
  $1 > 64000000 { printf "seed %d needed %d MB beyond the copies\n", NR, $1 / 1000000 }
  END {
    printf "the most that a game needed beyond the copies was %d MB\n", most / 1000000
    exit NR != games || most > 64000000
  }'
