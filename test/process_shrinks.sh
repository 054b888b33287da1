#!/bin/sh
# Checks that `trim` shrinks the process to 50 MB or less after every one of a series of events.
. test/checks.inc
skip_unless_linux
build event_series

check() {
  "$work/event_series" "$@" > "$work/sizes"
  field resident "$work/sizes" | awk '
    { printf "%d ", $1 / 1000000; if ($1 > largest) largest = $1 }
    END { print "MB"; exit NR != 10 || largest > 50000000 }' || status=1
}

check
check --rooms 500000 --bytes 2000
for seed in 1 2 3 4 5 6; do check --seed $seed; done
exit $status
