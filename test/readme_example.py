#!/usr/bin/env python3
"""Runs README.md's example with the built program, and compares the report with the one shown."""
import os
import pathlib
import re
import subprocess
import textwrap

readme = (pathlib.Path(__file__).resolve().parent.parent / "README.md").read_text()
section = readme.split("\n## Running a survey\n")[1].split("\n## ")[0]
blocks = re.findall(r"^    .*\n(?:\n?    .*\n)*", section, re.MULTILINE)
build, commands, report = [textwrap.dedent(block) for block in blocks]

assert build == "stet build -o tmp/howmuch\n", build
os.makedirs("tmp")
os.symlink(os.environ["PROGRAM"], "tmp/howmuch")
result = subprocess.run(["sh", "-ec", commands], capture_output=True, text=True, check=True)
assert result.stdout == report, result.stdout
