#!/bin/sh
# Runs a netem profile against a stand-in for tc, which only writes down what it's asked.
set -eu

mkdir fakes
printf '#!/bin/sh\necho "$*" >> calls\n[ "$4" != missing0 ]\n' > fakes/tc
chmod +x fakes/tc
PATH=$PWD/fakes:$PATH

printf 'sent_ms,received_ms\n0,38\n10,52\n20,\n80,\n100,160\n' > call.csv
"$PROGRAM" call.csv --format netem --outage-ms 50 > report

sh profiles/call.sh lab0
cat > expected <<END
qdisc replace dev lab0 root netem limit 1000000 delay 40ms 2ms distribution normal loss random 0%
qdisc replace dev lab0 root netem limit 1000000 delay 0ms loss random 100%
qdisc replace dev lab0 root netem limit 1000000 delay 60ms loss random 0%
qdisc del dev lab0 root
END
diff expected calls

# If tc refuses the first phase, the script stops, and leaves the device as it was.
rm calls
if sh profiles/call.sh missing0; then exit 1; fi
[ "$(wc -l < calls)" -eq 1 ]

# If it's stopped while tc sets up the first phase, it still removes what tc has added.
printf '#!/bin/sh\necho "$*" >> calls\n[ "$2" = del ] || kill -TERM $PPID\n' > fakes/tc
rm calls
if sh profiles/call.sh lab0; then exit 1; fi
[ "$(tail -n 1 calls)" = "qdisc del dev lab0 root" ]
