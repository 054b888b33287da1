#!/bin/sh
# Checks that no step stalls in a large world.
. test/checks.inc
build moving_ring dying_ring second_event ending_event

# Takes a program and its options, and writes each step's time to $work/best. That's its best of five
# runs, each in a new process, which leaves out the machine's interruptions.
time_steps() {
  program=$1
  shift
  for run in 1 2 3 4 5; do "$work/$program" "$@" > "$work/times.$run"; done
  paste "$work"/times.* | awk '{
    best = $1
    for (run = 2; run <= NF; run++) if ($run < best) best = $run
    print best
  }' > "$work/best"
}

# Takes the number of steps to expect, a limit in microseconds, how many steps may exceed that, and a
# program with its options.
check_steps() {
  steps=$1 limit=$2 allowed=$3
  shift 3
  time_steps "$@"
  awk -v steps="$steps" -v limit="$limit" -v allowed="$allowed" -v name="$*" '
    $1 > limit { slow++ }
    $1 > longest { longest = $1; at = NR }
    END {
      printf "%s: %d of %d steps took over %d us, and the longest was step %d, at %d us\n",
        name, slow, NR, limit, at, longest
      exit NR != steps || slow > allowed
    }' "$work/best" || status=1
}

# A live ring moves, whatever memory the program let go beforehand.
check_steps 3670 500 0 moving_ring --saved-game 30000000 --objects 300000
check_steps 1835 500 0 moving_ring --saved-game 30000000 --objects 150000
check_steps 460 500 0 moving_ring --saved-game 30000000 --objects 37500
check_steps 36675 500 0 moving_ring --saved-game 30000000 --objects 3000000
check_steps 1835 500 0 moving_ring --earlier-yards 3 --objects 150000

# A scattered ring grows the heap as it moves, so one step in 1,000 may wait for the system to clear a
# huge page. A step's own work has to leave half of the limit above for that.
check_steps 14650 250 14 moving_ring --scattered --saved-game 30000000 --objects 3000000

check_steps 40000 1000 0 dying_ring
check_steps 40000 1000 0 second_event
check_steps 187892 1000 0 ending_event
exit $status
