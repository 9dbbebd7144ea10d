#!/usr/bin/env python3
# Runs the built program on an hour of video with both kinds of loss, at 1,000 packets a second. Each
# frame's packets share a sent time, and the table is sorted by received time, with lost rows last.
import random
from harness import condense

FRAME_MS = 4
ROUTE_MS = 600_000

rng = random.Random(1)
arrived, lost = [], []
for packet in range(3_600_000):
    ms = packet - packet % FRAME_MS
    if rng.random() < 0.1 or 30_000 <= ms % 60_000 < 30_400:
        lost.append(ms)
    else:
        arrived.append((ms + 30 + ms // ROUTE_MS % 2 * 20 + rng.expovariate(1 / 3), ms))

with open("hour.csv", "w") as table:
    table.write("sent_ms,received_ms\n")
    table.writelines(f"{ms},{arrival:.3f}\n" for arrival, ms in sorted(arrived))
    table.writelines(f"{ms},\n" for ms in lost)

_, profile = condense("hour.csv")
phases = profile["phases"]
assert [phase["start_ms"] for phase in phases] == list(range(0, 3_600_000, ROUTE_MS)), phases
for at, phase in enumerate(phases):
    assert abs(phase["delay_ms"] - (33 + at % 2 * 20)) < 0.2, phase
    assert phase["bursts"]["count"] == 10 and 400 <= phase["bursts"]["mean_packets"] < 402, phase
    assert abs(phase["scattered_percent"] - 10) < 0.2, phase
