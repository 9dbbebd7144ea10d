#!/usr/bin/env python3
# Runs the built program on an hour of video, at 1,000 packets a second, and checks the profile
# against the table itself.
import bisect, random
from harness import condense

START_MS = 1_799_471_759_000
DRIFT_PPM = 37

# (end in ms, delay, chance of scattered loss, chance that a burst starts, the loss that's expected)
STORY = [
    (900_017, 35, 0, 0, "clean"),
    (1_400_000, 35, 0.03, 0, "scattered"),
    (1_800_003, 140, 0, 0.01, "bursts"),
    (1_800_504, 0, 1, 0, "outage"),
    (2_700_001, 60, 0, 0, "clean"),
    (3_600_000, 80, 0, 0, "clean"),
]

rng = random.Random(1)
lost_at = []
with open("hour.csv", "w") as table:
    table.write("sent_ms,received_ms\n")
    start = 0
    for end, delay, scattered, burst_start, _ in STORY:
        in_burst = False
        for ms in range(start, end):
            in_burst = rng.random() < (0.8 if in_burst else burst_start) and ms < end - 1
            if in_burst or rng.random() < scattered:
                lost_at.append(ms)
                table.write(f"{START_MS + ms},\n")
            else:
                arrival = START_MS + ms * (1 + DRIFT_PPM / 1e6) + delay + rng.expovariate(1 / 3)
                table.write(f"{START_MS + ms},{arrival:.3f}\n")
        start = end

_, profile = condense("hour.csv")
assert abs(profile["drift_ppm"] - DRIFT_PPM) < 0.1, profile["drift_ppm"]
assert len(profile["phases"]) == len(STORY)
start = 0
for phase, (end, delay, _, _, kind) in zip(profile["phases"], STORY):
    assert phase["start_ms"] == start and phase["loss_kind"] == kind, phase
    stop = start + phase["duration_ms"]
    # Nothing marks the very millisecond in which scattered loss becomes possible.
    assert abs(stop - end) <= (300 if end == 900_017 else 0), phase
    assert phase["packets"] == stop - start, phase
    assert phase["lost_packets"] == bisect.bisect_left(lost_at, stop) - bisect.bisect_left(lost_at, start)
    if kind != "outage":
        assert abs(phase["delay_ms"] - (delay + 3)) < 0.2 and abs(phase["jitter_ms"] - 3) < 0.1, phase
    start = stop
assert start == profile["duration_ms"] == 3_600_000

# A minute of the congested stretch and its outage fit two phases, with the whole hour's drift.
_, minute = condense("hour.csv", "--from", "1740.003", "--to", "1800.504", "-n", 2)
congested, outage = minute["phases"]
assert minute["drift_ppm"] == profile["drift_ppm"] and minute["duration_ms"] == 60_501
assert congested["packets"] == 60_000 and abs(congested["delay_ms"] - 143) < 0.2, congested
assert congested["lost_packets"] == sum(1_740_003 <= ms < 1_800_003 for ms in lost_at)
assert (outage["loss_kind"], outage["start_ms"], outage["packets"]) == ("outage", 60_000, 501), outage
