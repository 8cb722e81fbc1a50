#!/usr/bin/env python3
"""Runs README.md's examples in order, and expects each to print just what's shown."""
import os
import pathlib
import re
import subprocess

readme = (pathlib.Path(__file__).parent.parent / "README.md").read_text()
examples = re.findall(r"^    \$ (.*)\n((?:    [^$].*\n)*)", readme, re.MULTILINE)
assert examples

os.mkdir("path")
os.symlink(os.environ["PROGRAM"], "path/presets")
os.environ["PATH"] = os.path.abspath("path") + os.pathsep + os.environ["PATH"]
os.mkdir("empty")
for command, shown in examples:
    shell = ["bash", "-o", "pipefail", "-c", command]
    ended = subprocess.run(shell, cwd="empty", capture_output=True, text=True)
    expected = "".join(line[4:] for line in shown.splitlines(keepends=True))
    assert (ended.returncode, ended.stdout, ended.stderr) == (0, expected, ""), ended
