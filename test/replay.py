#!/usr/bin/env python3
# Plays the netem scripts of made-up calls against stand-ins for tc and sleep, and checks what those
# were asked against each call's own table and its JSON profile.
import random, re, statistics, subprocess
from decimal import Decimal
from harness import condense, install_stand_ins, run_program

# The sleep takes a moment, so that a phase that doesn't wait for it shows in the log's order.
FAKES = {
    "tc": 'echo "tc $*" >> log',
    "sleep": 'PATH=$REAL_PATH sleep 0.02; echo "sleep $*" >> log',
}

SETTINGS = re.compile(
    r"tc qdisc replace dev lab0 root netem limit 1000000"
    r" delay ([\d.]+)ms(?: ([\d.]+)ms distribution normal)?"
    r" loss (?:random|gemodel ([\d.]+)% ([\d.]+)% 100%) ([\d.]+)%"
)

# (chance of scattered loss, chance that a burst starts)
LOSSES = [(0, 0), (0.08, 0), (0, 0.02), (0.05, 0.005), (1, 0)]


def draw_call(rng):
    """Returns each packet's (sent ms, delay in ms or None)."""
    packets, now = [], 0
    for scattered, burst_start in rng.sample(LOSSES, len(LOSSES)):
        delay, jitter, in_burst = rng.randrange(50, 400), rng.choice([0, 0.4, 5]), False
        spike = rng.choice([0, 0, 3000])
        for _ in range(rng.randrange(1000, 2000)):
            in_burst = rng.random() < (0.9 if in_burst else burst_start)
            is_lost = in_burst or rng.random() < scattered
            took = rng.gauss(delay, jitter) + (spike if rng.random() < 0.1 else 0)
            packets.append((now, None if is_lost else round(took, 3)))
            now += rng.choice([0, 7, 20])
    return packets


def play(script, env):
    """Returns each phase's (ms, tc command)."""
    open("log", "w").close()
    subprocess.run(["sh", script, "lab0"], env=env, check=True)
    with open("log") as log:
        *calls, last = log.read().splitlines()
    assert last == "tc qdisc del dev lab0 root", last

    phases = []
    for at in range(0, len(calls), 2):
        sleep, tc = sorted(calls[at : at + 2])  # They run side by side.
        assert re.fullmatch(r"sleep \d+\.\d{3}", sleep), calls
        phases.append((int(Decimal(sleep.split()[1]) * 1000), tc))
    return phases


def check_phase(tc, own, phase):
    settings = SETTINGS.fullmatch(tc)
    assert settings, tc
    delay, jitter, start, end, scattered = (float(number or 0) for number in settings.groups())
    bursts = phase.get("bursts", {"start_percent": 0, "end_percent": 0})
    assert jitter <= delay == phase["delay_ms"], tc
    assert jitter == min(phase["jitter_ms"], delay), tc
    assert (start, end) == (bursts["start_percent"], bursts["end_percent"]), tc
    assert scattered == phase["scattered_percent"], tc

    delays = [delay for _, delay in own if delay is not None]
    in_burst = start / (start + end) if start else 0
    replayed_percent = 100 * in_burst + (1 - in_burst) * scattered
    assert abs(replayed_percent - 100 * (1 - len(delays) / len(own))) < 0.0001, tc
    assert abs(delay - statistics.fmean(delays or [0])) < 0.001, tc
    assert abs(phase["jitter_ms"] - statistics.pstdev(delays or [0])) < 0.001, tc
    assert phase["loss_kind"] != "outage" or tc.endswith(" loss random 100%"), tc


env = install_stand_ins(FAKES)
kinds, cut_counts = set(), set()
for seed in range(12):
    rng = random.Random(seed)
    packets = draw_call(rng)
    with open("call.csv", "w") as table:
        table.write("sent_ms,received_ms\n")
        for sent, delay in rng.sample(packets, len(packets)):
            table.write(f"{sent},\n" if delay is None else f"{sent},{sent + delay:.3f}\n")

    max_phases = 3 + seed % 6
    options = ["-n", max_phases, "--outage-ms", 3000, "--drift-ppm", 0]
    json_report, profile = condense("call.csv", "--format", "json", *options)
    netem_report = run_program("call.csv", "--format", "netem", *options)
    phases = profile["phases"]

    played = play("profiles/call.sh", env)
    assert len(played) == len(phases) <= max_phases
    now = 0
    for (ms, tc), phase in zip(played, phases):
        assert (now, ms) == (phase["start_ms"], phase["duration_ms"]), phase
        check_phase(tc, [packet for packet in packets if now <= packet[0] < now + ms], phase)
        kinds.add(phase["loss_kind"])
        now += ms
    assert now == packets[-1][0] + 1

    # The two reports differ only by a warning for each phase that was cut, after any others.
    cuts = "".join(
        f"Warning: the script cuts phase {at + 1}'s jitter to {phase['delay_ms']:.1f} ms,"
        " to keep its mean delay.\n"
        for at, phase in enumerate(phases)
        if phase["jitter_ms"] > phase["delay_ms"]
    )
    expected = json_report.replace("\nPhase ", cuts + "\nPhase ").replace("call.json", "call.sh")
    assert netem_report == expected, (netem_report, json_report)
    cut_counts.add(cuts.count("\n"))

assert kinds >= {"clean", "scattered", "bursts", "mixed", "outage"}, kinds
assert cut_counts >= {0, 1, 2}, cut_counts
