#!/bin/sh
# Checks in drawn games that `trim` needs room for copies of the tables that it keeps, and at most
# 64 MB more. Each game has a process of its own, so that no other has raised the peak.
set -e
if [ ! -r /proc/self/status ]; then
  echo "only Linux gives a process's size in /proc" > "$SKIP_FILE"
  exit 0
fi

work=$(mktemp -d)
trap 'rm -r "$work"' EXIT
stet build test/programs/headroom.stet -o "$work/headroom"
games=60
for seed in $(seq $games); do "$work/headroom" --seed "$seed"; done > "$work/needs"
awk -v games=$games '
  { extra = $1 - $2; if (extra > most) most = extra }
  extra > 64000000 { printf "seed %d needed %d MB beyond the copies\n", NR, extra / 1000000 }
  END {
    printf "the most that a game needed beyond the copies was %d MB\n", most / 1000000
    exit NR != games || most > 64000000
  }' "$work/needs"
