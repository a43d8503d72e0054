#!/usr/bin/env python3
"""Runs each line of README.md's example with the built program, $PROGRAM, and compares what it
prints with what's shown below that line."""
import os, pathlib, re, subprocess, textwrap

readme = (pathlib.Path(__file__).parent.parent / "README.md").read_text()
steps = re.findall(r"^    \$ (.*)\n((?:    [^$\n].*\n)*)", readme, re.MULTILINE)
assert steps

os.symlink(os.environ["PROGRAM"], "potholes")
for line, shown in steps:
    printed = subprocess.run(line, shell=True, check=True, stdout=subprocess.PIPE, text=True).stdout
    assert printed == textwrap.dedent(shown), (line, printed)
