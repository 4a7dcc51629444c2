#!/usr/bin/env python3
"""Runs the example in README.md with the built program, $PROGRAM, and expects the output it shows."""
import os
import pathlib
import re
import subprocess

PROJECT = pathlib.Path(__file__).resolve().parent.parent

os.mkdir("out")
os.symlink(os.environ["PROGRAM"], "out/labmaker")
os.symlink(PROJECT / "examples", "examples")

readme = (PROJECT / "README.md").read_text(encoding="utf-8")
session = "".join(re.findall(r"```console\n(.*?)```", readme, re.DOTALL)).replace("\\\n", "")
steps = re.split(r"^\$ ", session, flags=re.MULTILINE)[1:]
assert steps

for step in steps:
    command, output = step.split("\n", 1)
    done = subprocess.run(command, shell=True, capture_output=True, text=True)
    assert (done.returncode, done.stdout, done.stderr) == (0, output, ""), done
