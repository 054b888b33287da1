#!/bin/sh
# Checks that games which fit under a limit on their memory still do if they call `trim`.
#
# What Stet's runtime maps before a game starts depends on the machine, so this sets no real limit.
# It takes how far the process's peak has risen since then, and adds a fixed amount for the runtime.
. test/checks.inc
skip_unless_linux
build event_series
runtime_kib=80000

# Takes a limit in KiB, a number of events, and their options.
check() {
  limit=$1 events=$2
  shift 2
  "$work/event_series" --events "$events" "$@" > "$work/sizes"
  field peak_rise "$work/sizes" | awk -v limit="$limit" -v events="$events" -v runtime="$runtime_kib" '
    { needed = runtime + $1 / 1024 }
    END {
      printf "needs %d KiB of %d\n", needed, limit
      exit NR != events || needed > limit
    }' || status=1
}

check 350000 1
check 350000 1 --rooms 100000 --bytes 2000
check 1200000 1 --rooms 500000 --bytes 2000
check 350000 10
check 350000 10 --rooms 100000 --bytes 2000

# This game only fits in its limit of 450,000 because the runtime is thriftier near a real one. So
# here `trim` may add nothing to the peak.
"$work/event_series" --events 1 --watched > "$work/sizes"
added=$(field rise_in_trim "$work/sizes")
echo "needs $added bytes more than the watched game"
[ "$added" -eq 0 ] || status=1
exit $status
