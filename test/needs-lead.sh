#!/bin/sh
# A new server with no lead would be of no use to anyone, so it says what's missing and stops.
set -e
status=0
timeout 30 "$PROGRAM" 2> log || status=$?
test "$status" = 2
grep -q LEAD_NAME log
