#!/bin/sh
# Checks what a yard holds once a world of 3,000,000 rooms has shrunk to 30,000 and been trimmed.
. test/checks.inc

check_held unwatched 6
check_held notices_taken 6
check_held notices_waiting 6
check_held event_first 60
check_held town_abandoned_too 2
exit $status
