#!/bin/sh
# Checks that `trim` shrinks the process to 50 MB or less after every one of a series of events.
set -e
if [ ! -r /proc/self/status ]; then
  echo "only Linux gives a process's size in /proc" > "$SKIP_FILE"
  exit 0
fi

work=$(mktemp -d)
trap 'rm -r "$work"' EXIT
stet build test/programs/event_series.stet -o "$work/weekends"
status=0

check() {
  "$work/weekends" "$@" > "$work/sizes"
  awk '
    { printf "%d ", $1 / 1000000; if ($1 > largest) largest = $1 }
    END { print "MB"; exit NR != 10 || largest > 50000000 }' "$work/sizes" || status=1
}

check
check --rooms 500000 --bytes 2000
for seed in 1 2 3 4 5 6; do check --seed $seed; done
exit $status
