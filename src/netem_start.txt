#!/bin/sh
# Replays a recorded call on a network device's outgoing packets, with Linux's netem.
# It replaces the device's root queueing discipline, and removes its own when it ends.
set -eu
device=${1:?name a network device, such as eth0}
trap 'exit 130' HUP INT TERM

# phase SECONDS SETTINGS...
phase() {
  sleep "$1" &  # Started first, so that the time tc takes doesn't lengthen the phase.
  shift
  # netem's usual limit of 1000 waiting packets would add loss of its own to a long delay.
  tc qdisc replace dev "$device" root netem limit 1000000 "$@"
  trap 'tc qdisc del dev "$device" root' EXIT
  wait
}

