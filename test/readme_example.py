#!/usr/bin/env python3
# Runs the example in README.md. Each command has to print what's shown, or to begin with that if it
# ends in "...".
import os, pathlib, re, subprocess

project = pathlib.Path(__file__).resolve().parent.parent
os.symlink(project / "example", "example")
os.mkdir("tmp")
os.symlink(os.environ["PROGRAM"], "tmp/demotrim")

readme = (project / "README.md").read_text()
build, *steps = re.findall(r"^    \$ (.*)\n((?:    [^$].*\n)*)", readme, re.MULTILINE)
assert build == ("stet build -o tmp/demotrim", "") and steps
for command, indented in steps:
    shown = re.sub(r"(?m)^    ", "", indented)
    printed = subprocess.run(command.split(), stdout=subprocess.PIPE, text=True, check=True).stdout
    assert printed.startswith(shown[:-4]) if shown.endswith("...\n") else printed == shown, printed
