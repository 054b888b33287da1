#!/bin/sh
# Checks what a yard holds once a world of 3,000,000 rooms has shrunk to 30,000 and been trimmed, and
# that no step stalls as it grows again.
set -e
work=$(mktemp -d)
trap 'rm -r "$work"' EXIT
ballast=600000000
status=0

# Takes a case and its limit in MB. `stet eval --cost` counts a list's spare room too.
check_held() {
  stet eval bench/event.stet --cost --for 5m "hold_with_ballast(:$1, $ballast)" > "$work/cost"
  awk -v name="$1" -v limit="$2" -v ballast="$ballast" '
    /=> ok/ { is_ok = 1 }
    sub(/ bytes of heap at most/, "") { held = $NF - ballast }
    END {
      printf "%s: the yard holds %d bytes\n", name, held
      exit !is_ok || held <= 0 || held > limit * 1000000
    }' "$work/cost" || { cat "$work/cost"; status=1; }
}

check_held unwatched 6
check_held notices_taken 6
check_held notices_waiting 6
check_held event_first 60
check_held town_abandoned_too 2

# A step's time is its best of five runs, which leaves out the machine's interruptions.
stet build bench/event.stet -o "$work/event"
for run in 1 2 3 4 5; do "$work/event" > "$work/times.$run"; done
paste "$work"/times.* | awk '
  {
    best = $1
    for (run = 2; run <= NF; run++) if ($run < best) best = $run
    if (best > longest) { longest = best; at = NR }
  }
  END {
    printf "the longest of %d steps was step %d, at %d us\n", NR, at, longest
    exit NR != 40000 || longest > 1000
  }' || status=1

exit $status
