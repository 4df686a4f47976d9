#!/usr/bin/env python3
"""Runs the commands in README.md's example, and checks that each prints just what's shown."""
import os
import re
import subprocess
from pathlib import Path

readme = (Path(__file__).resolve().parent.parent / "README.md").read_text()
session = "".join(re.findall(r"^```console\n(.*?)^```", readme, re.DOTALL | re.MULTILINE))
steps = re.split(r"^\$ ", session, flags=re.MULTILINE)[1:]
assert steps

os.symlink(os.environ["PROGRAM"], "overview")
for step in steps:
    command, shown = step.split("\n", 1)
    result = subprocess.run(command, shell=True, capture_output=True, text=True)
    assert (result.returncode, result.stdout, result.stderr) == (0, shown, ""), (command, result)
