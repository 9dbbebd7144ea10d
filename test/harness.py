# What the scripts share. It has no #! line, so it isn't run as one of them.
import json, os, subprocess
from pathlib import Path


def run_program(recording, *options):
    """Runs the built program, which has to succeed, and returns its report."""
    command = [os.environ["PROGRAM"], recording, *map(str, options)]
    return subprocess.run(command, check=True, stdout=subprocess.PIPE, text=True).stdout


def condense(recording, *options):
    """Returns the built program's report, and the JSON profile that it saved."""
    report = run_program(recording, *options)
    return report, json.loads(Path("profiles", f"{Path(recording).stem}.json").read_text())


def install_stand_ins(bodies):
    """Makes each body a shell script of that name. Returns an environment that finds those first,
    and in which they can reach the real commands through $REAL_PATH."""
    folder = Path("fakes").resolve()
    folder.mkdir()
    for name, body in bodies.items():
        (folder / name).write_text(f"#!/bin/sh\n{body}\n")
        (folder / name).chmod(0o755)

    path = os.environ["PATH"]
    return {"PATH": f"{folder}:{path}", "REAL_PATH": path}
