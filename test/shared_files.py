#!/usr/bin/env python3
"""Runs the built program, $PROGRAM, with one real file in two roles, under each kind of name.

If either role is an output, something would be lost, so the run has to stop and change nothing.
"""
import os
import subprocess
import tempfile
from itertools import product
from pathlib import Path

CONTENTS = {
    "history": "address,fingerprint\nhttp://a/,f\n",
    "list": "http://a/1\nhttp://a/1\n",
    "report": "an earlier report\n",
    "output": "",
}


def run(paths):
    command = [os.environ["PROGRAM"], paths["history"], paths["list"], "--report", paths["report"]]
    with open(paths["output"], "a") as output:
        return subprocess.run(command, stdout=output, stderr=subprocess.PIPE, text=True)


def new_files():
    folder = Path(tempfile.mkdtemp(dir="."))
    for role, text in CONTENTS.items():
        (folder / role).write_text(text)
    return {role: folder / role for role in CONTENTS}


def same_name(path):
    return path


def symbolic_link(path):
    path.with_name("link").symlink_to(path.name)
    return path.with_name("link")


def hard_link(path):
    path.with_name("link").hardlink_to(path)
    return path.with_name("link")


allowed = []
for written, other, name_for in product(
    ["report", "output"], CONTENTS, [same_name, symbolic_link, hard_link]
):
    if written == other:
        continue
    files = new_files()
    outcome = run(files | {written: name_for(files[other])})
    after = {role: path.read_text() for role, path in files.items()}
    if outcome.returncode != 2 or after != CONTENTS:
        allowed.append(f"{written} is {other}, by {name_for.__name__}")
assert not allowed, "\n".join(allowed)

# Separate files are fine, and so is a device, which has nothing to lose.
files = new_files()
assert run(files).returncode == 0 and files["output"].read_text() == "http://a/1\n"
assert run(new_files() | {"report": os.devnull, "output": os.devnull}).returncode == 0
