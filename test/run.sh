#!/bin/sh
# Runs the built program on a small recording.
set -eu

printf 'sent_ms,received_ms\n0,40\n20,\n40,80\n' > call.csv
"$PROGRAM" call.csv > report
grep -q '^call.csv: 3 packets' report
grep -q '"lost_packets": 1' profiles/call.json

# A link in the folder for profiles doesn't get a recording overwritten.
mkdir lab
cp call.csv lab/original.csv
ln -s original.csv lab/original.json
code=0
"$PROGRAM" lab/original.csv -o lab 2> error || code=$?
[ "$code" = 3 ]
cmp call.csv lab/original.csv

# No kind of bad recording costs another its profile, whichever is named first, and whether or not
# an earlier run left one.
ln -s loop.csv loop.csv
ln -s nowhere.csv dangling.csv
: > empty.csv
printf '\377' > binary.csv
long_name=$(printf '%0300d' 0)
long_path=$(printf '%02100d' 0 | sed 's|0|a/|g')call.csv
for bad in gone.csv lab call.csv/inner.csv dangling.csv empty.csv binary.csv "$long_name" \
  "$long_path" loop.csv loop.csv/inner.csv; do
  for recordings in "call.csv $bad" "$bad call.csv"; do
    for earlier in other.json call.json; do
      rm -rf beside
      mkdir beside
      echo earlier > "beside/$earlier"
      code=0
      "$PROGRAM" $recordings -o beside > report 2> error || code=$?
      [ "$code" = 2 ] || { echo "exit $code for $recordings"; exit 1; }
      cmp profiles/call.json beside/call.json
    done
  done
done
