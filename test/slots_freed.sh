#!/bin/sh
# Checks that only players who joined during an event keep its slots from `trim`.
. test/checks.inc

check_held joined_after 6
check_held joined_after_scattered 6
check_held stayed 60
check_held replaced_once 6
exit $status
