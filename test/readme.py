#!/usr/bin/env python3
"""Runs the examples in README.md, in order, and checks that each prints what the page shows."""
import os
import re
import subprocess

PROJECT = os.path.join(os.path.dirname(os.path.abspath(__file__)), "..")

# A command follows a dollar sign, and may be continued by a backslash. Its output is indented too.
EXAMPLE = re.compile(r"^    \$ ((?:.*\\\n)*.*)\n((?:    (?!\$ ).*\n)*)", re.MULTILINE)

os.symlink(os.path.join(PROJECT, "examples"), "examples")
os.mkdir("tmp")
os.symlink(os.environ["PROGRAM"], "tmp/rescue")

with open(os.path.join(PROJECT, "README.md"), encoding="utf-8") as readme:
    examples = EXAMPLE.findall(readme.read())

assert examples, "README.md has no examples"
for command, shown in examples:
    ran = subprocess.run(command, shell=True, stdout=subprocess.PIPE, stderr=subprocess.STDOUT, text=True)
    assert ran.stdout == re.sub(r"(?m)^    ", "", shown), f"{command}\nprinted:\n{ran.stdout}"
