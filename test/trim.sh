#!/bin/sh
# Checks what a yard holds once a world of 3,000,000 rooms has shrunk to 30,000 and been trimmed, and
# that no step stalls as it grows again.
set -e
. test/checks.inc

check_held test/programs/event.stet unwatched 6
check_held test/programs/event.stet notices_taken 6
check_held test/programs/event.stet notices_waiting 6
check_held test/programs/event.stet event_first 60
check_held test/programs/event.stet town_abandoned_too 2
check_steps test/programs/event.stet 40000
exit $status
