"""Runs the built program, for the scripts in this folder. It isn't a script itself."""
import json
import os
import subprocess

DRAWING = "plan.svg"


def audit(plan, rules, exit_codes):
    """Returns the report, and leaves the drawing in DRAWING. It has to exit with one of the codes."""
    for name, contents in ("plan.json", plan), ("rules.json", rules):
        with open(name, "w") as file:
            json.dump(contents, file)

    command = [os.environ["PROGRAM"], "plan.json", "rules.json", "--svg", DRAWING]
    run = subprocess.run(command, capture_output=True, text=True)
    assert run.returncode in exit_codes, (run.returncode, run.stderr)
    return run.stdout
