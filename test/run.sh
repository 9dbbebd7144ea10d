#!/bin/sh
# Runs the built program on a small recording.
set -eu

printf 'sent_ms,received_ms\n0,40\n20,\n40,80\n' > call.csv
"$PROGRAM" call.csv > report
grep -q '^call.csv: 3 packets' report
grep -q '"lost_packets": 1' profiles/call.json

# A link in the folder for profiles doesn't get a recording overwritten.
mkdir lab
cp call.csv lab/original.csv
ln -s original.csv lab/original.json
code=0
"$PROGRAM" lab/original.csv -o lab 2> error || code=$?
[ "$code" = 3 ]
cmp call.csv lab/original.csv

# A link that leads only to itself doesn't cost another recording its profile.
ln -s loop.csv loop.csv
mkdir looped
echo earlier > looped/call.json
code=0
"$PROGRAM" call.csv loop.csv -o looped > report 2> error || code=$?
[ "$code" = 2 ]
cmp profiles/call.json looped/call.json
