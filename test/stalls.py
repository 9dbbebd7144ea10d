#!/usr/bin/env python3
# Runs the built program on an hour of video, at 1,000 packets a second, that freezes every 2 s, and
# then takes the advice in its warning.
import random
from harness import condense

# Each freeze's start and length, in ms. They get longer, and then start again from the shortest.
FREEZES = {start: 600 + start // 2000 % 300 for start in range(1000, 3_600_000, 2000)}

rng = random.Random(1)
with open("frozen.csv", "w") as table:
    table.write("sent_ms,received_ms\n")
    release = 0
    for ms in range(3_600_000):
        if ms in FREEZES:
            release = ms + FREEZES[ms]
        table.write(f"{ms},{max(ms, release) + 47 + rng.random() / 2:.3f}\n")


def run(max_phases):
    """Checks each phase, and returns the report and when the stalls with phases start."""
    report, profile = condense("frozen.csv", "--drift-ppm", 0, "-n", max_phases)
    phases = profile["phases"]
    assert len(phases) <= max_phases
    assert sum(phase["packets"] for phase in phases) == 3_600_000
    for phase in phases:
        if "stall_ms" in phase:
            hold = FREEZES[phase["start_ms"]]
            assert phase["stall_ms"] == phase["duration_ms"] == hold, phase
            assert (phase["delay_ms"], phase["jitter_ms"]) == (hold + 47, 0), phase
        else:
            assert abs(phase["delay_ms"] - 47.25) < 0.05 and phase["jitter_ms"] < 0.2, phase
    return report, [phase["start_ms"] for phase in phases if "stall_ms" in phase]


report, starts = run(8)
assert starts == [599_000, 1_199_000, 1_799_000], starts
assert "stalls left out: 1797 of 1800. To replay them all, pass --max-phases 3601.\n" in report

report, starts = run(3601)
assert starts == list(FREEZES) and "Warning" not in report
