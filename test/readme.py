#!/usr/bin/env python3
"""Runs the commands under "Try it" in README.md, and checks the output that the page shows."""
import os
import re
import shutil
import subprocess
import textwrap

PROJECT = os.path.join(os.path.dirname(__file__), "..")

with open(f"{PROJECT}/README.md", encoding="utf-8") as file:
    section = file.read().split("\n## Try it\n")[1].split("\n## ")[0]

# The program that the tests were given stands in for the one that `stet build` writes.
shutil.copytree(f"{PROJECT}/example", "example")
os.mkdir("tmp")
os.symlink(os.environ["PROGRAM"], "tmp/main")
setup, *blocks = re.findall(r"(?:^    .*\n)+", section, re.MULTILINE)
build, copy = textwrap.dedent(setup).splitlines()
assert build == "stet build"
os.chdir(subprocess.check_output(f"{copy} && pwd", shell=True, text=True).strip())

# A block is either commands, or some of what the last command printed.
for block in blocks:
    lines = re.sub(r"^    ", "", block, flags=re.MULTILINE)
    if lines.startswith("../main "):
        for command in lines.splitlines():
            printed = subprocess.check_output(command, shell=True, encoding="utf-8")
    else:
        assert lines in printed, printed

assert "When guest vieras-7 caught up:" in printed
