#!/bin/sh
# Checks that no step stalls as a large ring moves, whatever memory the program let go beforehand.
set -e
work=$(mktemp -d)
trap 'rm -r "$work"' EXIT
stet build bench/ring.stet -o "$work/ring"
limit_us=500
status=0

# Takes the number of steps to expect, and the ring's options. A step's time is its best of five
# runs, each in a new process, which leaves out the machine's interruptions.
check() {
  steps=$1
  shift
  for run in 1 2 3 4 5; do "$work/ring" "$@" > "$work/times.$run"; done
  paste "$work"/times.* | awk -v steps="$steps" -v limit="$limit_us" -v options="$*" '
    {
      best = $1
      for (run = 2; run <= NF; run++) if ($run < best) best = $run
      if (best > longest) { longest = best; at = NR }
    }
    END {
      printf "%s: the longest of %d steps was step %d, at %d us\n", options, NR, at, longest
      exit NR != steps || longest > limit
    }' || status=1
}

check 3670 --saved-game 30000000 --objects 300000
check 1835 --saved-game 30000000 --objects 150000
check 460 --saved-game 30000000 --objects 37500
check 36675 --saved-game 30000000 --objects 3000000
check 1835 --earlier-yards 3 --objects 150000
exit $status
