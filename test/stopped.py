#!/usr/bin/env python3
# Stops a netem script at each step, in each way, against stand-ins for tc and sleep. However it's
# stopped, it has to say so, play no more phases, and leave nothing on the device or running.
import itertools, os, resource, shutil, signal, subprocess
from harness import install_stand_ins, run_program

PHASES = 3
SIGNALS = ["HUP", "INT", "QUIT", "PIPE", "TERM"]

# The file `device` stands for netem. Each phase adds a line to `timed`, and then to `played`. In
# the phase numbered $PHASE, the step named $STEP runs $MISHAP.
FAKES = {
    "tc": """
        if [ "$2" = del ]; then
          [ "$STEP" != removing ] || eval "$MISHAP"
          exec rm device
        fi
        is_due() { [ "$STEP $PHASE" = "$1 $2" ]; }
        phase=$(($(wc -l < played) + 1))
        until [ "$(wc -l < timed)" -ge $phase ]; do PATH=$REAL_PATH sleep 0.01; done
        ! is_due before_change $phase || eval "$MISHAP"
        touch device
        echo >> played
        ! is_due after_change $phase || eval "$MISHAP"
    """,
    # The phases last 1, 2 and 3 seconds, so the argument is the phase's number.
    "sleep": """
        PATH=$REAL_PATH
        echo >> timed
        [ "${1%.000}" = "$PHASE" ] || exit 0
        if [ "$STEP" = sleeping ]; then
          until [ "$(wc -l < played)" -ge "$PHASE" ]; do sleep 0.01; done
          eval "$MISHAP"
        fi
        exec sleep 30
    """,
}


def as_from_a_terminal():
    os.setsid()
    resource.setrlimit(resource.RLIMIT_CORE, (0, 0))
    for name in SIGNALS:
        signal.signal(getattr(signal, f"SIG{name}"), signal.SIG_DFL)


def play(shell, step, phase, mishap):
    """Returns the script's exit code, and how many phases it started."""
    case = f"{shell}: `{mishap}` at {step} in phase {phase}"
    for name in ["timed", "played"]:
        open(name, "w").close()
    env = stand_ins_env | {"STEP": step, "PHASE": str(phase), "MISHAP": mishap}
    script = subprocess.Popen(
        [shell, "profiles/call.sh", "lab0"],
        env=env, stdout=subprocess.PIPE, stderr=subprocess.STDOUT, preexec_fn=as_from_a_terminal,
    )

    try:
        script.communicate(timeout=10)  # The pipe stays open while any child is left.
    except subprocess.TimeoutExpired:
        os.killpg(script.pid, signal.SIGKILL)
        raise AssertionError(f"{case} left something running") from None

    assert not os.path.exists("device"), f"{case} left netem on the device"
    with open("played") as played:
        return script.returncode, len(played.readlines())


stand_ins_env = install_stand_ins(FAKES)
with open("call.csv", "w") as table:
    table.write("sent_ms,received_ms\n0,40\n1000,\n2999,\n3000,3040\n5999,6039\n")
run_program("call.csv", "--format", "netem")

# A signal goes to the script alone, as from kill, or to its children too, as from a terminal.
kills = [f"kill -s {name} -- {group}$PPID" for name in SIGNALS for group in ["", "-"]]
stops = list(itertools.product(["before_change", "after_change", "sleeping"], kills))
stops += [("before_change", "exit 2"), ("sleeping", "exit 1")]
for shell in filter(shutil.which, ["sh", "bash"]):
    for (step, mishap), phase in itertools.product(stops, range(1, PHASES + 1)):
        code, started = play(shell, step, phase, mishap)
        assert code != 0 and phase - 1 <= started <= phase, (shell, step, phase, mishap, code, started)

    # Once the call is over, it's too late to stop it.
    for mishap in kills:
        assert play(shell, "removing", 0, mishap) == (0, PHASES), (shell, mishap)
