#!/bin/sh
# Replays a recorded call on a network device's outgoing packets, with Linux's netem.
# It replaces the device's root queueing discipline, and removes its own when it ends.
set -eu
device=${1:?name a network device, such as eth0}
timer= may_be_changed=

finish() {
  trap '' HUP INT QUIT PIPE TERM
  [ -z "$timer" ] || kill "$timer" 2> /dev/null || true
  [ -z "$may_be_changed" ] || tc qdisc del dev "$device" root
}

trap finish EXIT
# A signal may come just after tc has made the first change.
trap 'may_be_changed=yes; exit 130' HUP INT QUIT PIPE TERM

# phase SECONDS SETTINGS...
phase() {
  sleep "$1" &  # Started first, so that the time tc takes doesn't lengthen the phase.
  timer=$!
  shift
  # netem's usual limit of 1000 waiting packets would add loss of its own to a long delay.
  tc qdisc replace dev "$device" root netem limit 1000000 "$@"
  may_be_changed=yes
  wait "$timer"
  timer=
}

