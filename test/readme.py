#!/usr/bin/env python3
"""Runs each command that README.md shows after a $, and expects the output that's shown below it."""
import os
import re
import subprocess
import textwrap
from pathlib import Path

project = Path(__file__).resolve().parent.parent
Path("example").symlink_to(project / "example")
Path("tmp").mkdir()
Path("tmp/query-params").symlink_to(os.environ["PROGRAM"])

# A command may go on after a backslash. Its output lasts until the next command, or the block's end.
EXAMPLE = re.compile(r"^    \$ ((?:.*\\\n)*.*)\n((?:    (?!\$ ).*\n)*)", re.MULTILINE)
examples = EXAMPLE.findall((project / "README.md").read_text())
assert examples
for command, shown in examples:
    outcome = subprocess.run(command, shell=True, stdout=subprocess.PIPE, stderr=subprocess.STDOUT, text=True)
    assert (outcome.returncode, outcome.stdout) == (0, textwrap.dedent(shown)), (command, outcome.stdout)
