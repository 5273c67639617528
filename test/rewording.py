#!/usr/bin/env python3
"""Has $PROGRAM unify a reworded message in two million lines, and leave a similar pair apart."""
import os
import subprocess


def run(command, *arguments, text=""):
    done = subprocess.run(
        [os.environ["PROGRAM"], command, "store", *arguments],
        input=text, stdout=subprocess.PIPE, text=True, check=True)
    return done.stdout


def side(noun, outcome):
    return [
        f"RU-{n % 300:04} calibration of branch {n % 8} {outcome} in {n % 97} ms\n" if n % 10 == 1
        else f"RU-{n % 300:04} pdcp buffer {noun} bearer={n % 32} bytes={n % 9973:04}\n"
        for n in range(1_000_000)]


def segment_count():
    return dict(row.split(": ") for row in run("info").splitlines())["segments"]


before, after = side("status", "passed"), side("state", "failed")
run("init")
run("add", text="".join(before))
run("add", text="".join(after))
segments = segment_count()

assert run("unify", "3", "1") == "unified kind 3 into kind 1\n"
assert segment_count() == segments
assert run("cat") == "".join(before + after)
assert [row.split(None, 3) for row in run("kinds").splitlines()[1:]] == [
    ["1", "1800000", "1", "<1> pdcp buffer <2> bearer=<3> bytes=<4>"],
    ["2", "100000", "2", "<1> calibration of branch <2> passed in <3> ms"],
    ["4", "100000", "1000002", "<1> calibration of branch <2> failed in <3> ms"],
]

reworded = "".join(line for line in after if " state " in line)
assert run("search", "--kind", "1", "--slot", "2=state") == reworded
