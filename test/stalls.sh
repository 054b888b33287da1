#!/bin/sh
# Checks that no step stalls as a large ring moves, whatever memory the program let go beforehand.
set -e
work=$(mktemp -d)
trap 'rm -r "$work"' EXIT
stet build test/programs/moving_ring.stet -o "$work/ring"
limit_us=500
status=0

# Takes the ring's options, and prints each step's time. That's its best of five runs, each in a new
# process, which leaves out the machine's interruptions.
step_times() {
  for run in 1 2 3 4 5; do "$work/ring" "$@" > "$work/times.$run"; done
  paste "$work"/times.* | awk '{
    best = $1
    for (run = 2; run <= NF; run++) if ($run < best) best = $run
    print best
  }'
}

# Takes the number of steps to expect, and the ring's options.
check() {
  steps=$1
  shift
  step_times "$@" > "$work/best"
  awk -v steps="$steps" -v limit="$limit_us" -v options="$*" '
    $1 > longest { longest = $1; at = NR }
    END {
      printf "%s: the longest of %d steps was step %d, at %d us\n", options, NR, at, longest
      exit NR != steps || longest > limit
    }' "$work/best" || status=1
}

# A scattered ring grows the heap as it moves, so any step may be one of the few that wait for the
# system to clear a huge page. Its own work has to leave half of the limit for that.
check_scattered() {
  steps=$1
  shift
  step_times --scattered "$@" > "$work/best"
  awk -v steps="$steps" -v limit=$((limit_us / 2)) -v options="--scattered $*" '
    $1 > limit { slow++ }
    END {
      printf "%s: %d of %d steps took over %d us\n", options, slow, NR, limit
      exit NR != steps || slow > NR / 1000
    }' "$work/best" || status=1
}

check 3670 --saved-game 30000000 --objects 300000
check 1835 --saved-game 30000000 --objects 150000
check 460 --saved-game 30000000 --objects 37500
check 36675 --saved-game 30000000 --objects 3000000
check 1835 --earlier-yards 3 --objects 150000
check_scattered 14650 --saved-game 30000000 --objects 3000000
exit $status
