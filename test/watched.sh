#!/bin/sh
# Checks that no step stalls as a ring of 3,000,000 watched rooms goes, with 300,000 weak links to
# it. A step's time is its best of five runs, which leaves out the machine's interruptions.
set -e
work=$(mktemp -d)
trap 'rm -r "$work"' EXIT
stet build test/programs/dying_ring.stet -o "$work/watched"
for run in 1 2 3 4 5; do "$work/watched" > "$work/times.$run"; done
paste "$work"/times.* | awk '
  {
    best = $1
    for (run = 2; run <= NF; run++) if ($run < best) best = $run
    if (best > longest) { longest = best; at = NR }
  }
  END {
    printf "the longest of %d steps was step %d, at %d us\n", NR, at, longest
    exit NR != 40000 || longest > 1000
  }'
