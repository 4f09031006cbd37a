#!/usr/bin/env python3
# Runs each command that README.md shows after a $, and checks that it prints just what's shown.
import os
import pathlib
import re
import subprocess
import textwrap

PROJECT = pathlib.Path(__file__).resolve().parent.parent
readme = (PROJECT / "README.md").read_text(encoding="utf-8")
examples = re.findall(r"^    \$ (.*)\n((?:    .*\n|\n)*)", readme, re.MULTILINE)
assert any("tmp/floats" in command for command, _ in examples), examples

for command, shown in examples:
    words = [os.environ["PROGRAM"] if word == "tmp/floats" else word for word in command.split()]
    result = subprocess.run(words, cwd=PROJECT, capture_output=True, encoding="utf-8", timeout=120)
    assert (result.returncode, result.stdout, result.stderr) == (0, textwrap.dedent(shown).rstrip() + "\n", ""), result
