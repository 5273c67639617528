#!/usr/bin/env python3
"""Runs README.md's examples with $PROGRAM, in order. Each has to print just what's shown."""
import pathlib
import re
import subprocess

# A command, with any text that it's given, and then what it prints.
EXAMPLE = re.compile(r"^\$ ([^\n]*<<END\n.*?^END\n|[^\n]*\n)(.*?)(?=^\$ |^```)", re.M | re.S)

examples = EXAMPLE.findall((pathlib.Path(__file__).resolve().parents[1] / "README.md").read_text())
assert examples
for command, shown in examples:
    done = subprocess.run(
        f'radiolog() {{ "$PROGRAM" "$@"; }}\n{command}',
        shell=True, capture_output=True, text=True, timeout=60)
    assert (done.returncode, done.stdout, done.stderr) == (0, shown, ""), done
