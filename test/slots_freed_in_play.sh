#!/bin/sh
# Checks that `trim` lets go of an event's slots once its players have been replaced, tick by tick.
. test/checks.inc

check_held replaced_often 6
check_held never_collected 6
exit $status
