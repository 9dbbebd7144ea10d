#!/bin/sh
# Runs the built program on a small recording.
set -eu

printf 'sent_ms,received_ms\n0,40\n20,\n40,80\n' > call.csv
"$PROGRAM" call.csv > report
grep -q '^call.csv: 3 packets' report
