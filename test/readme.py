#!/usr/bin/env python3
"""Runs README.md's examples, and checks that each prints what's shown after it."""
import os
import pathlib
import re
import subprocess

project = pathlib.Path(__file__).resolve().parent.parent
examples = re.findall(r"```sh\n(.*?)```.*?```text\n(.*?)```", (project / "README.md").read_text(), re.S)
assert len(examples) == 3

# The program is already built.
pathlib.Path("tmp").mkdir()
os.symlink(os.environ["PROGRAM"], "tmp/main")
os.symlink(project / "test", "test")

for commands, shown in examples:
    script = commands.replace("stet build\n", "")
    printed = subprocess.run(["sh", "-ec", script], check=True, stdout=subprocess.PIPE, text=True).stdout

    # A line of three dots stands for any number of lines.
    lines = [r"(?:.*\n)*?" if line.strip() == "..." else re.escape(line) for line in shown.splitlines(True)]
    assert re.search("^" + "".join(lines), printed, re.M), f"{commands}printed:\n{printed}"
