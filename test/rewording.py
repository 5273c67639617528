#!/usr/bin/env python3
"""Has $PROGRAM unify a reworded message in two million lines, and leave a similar pair apart."""
from program import info, run


def side(noun, outcome):
    return [
        f"RU-{n % 300:04} calibration of branch {n % 8} {outcome} in {n % 97} ms\n" if n % 10 == 1
        else f"RU-{n % 300:04} pdcp buffer {noun} bearer={n % 32} bytes={n % 9973:04}\n"
        for n in range(1_000_000)]


before, after = side("status", "passed"), side("state", "failed")
run("init", "store")
run("add", "store", text="".join(before))
run("add", "store", text="".join(after))
segments = info("store")["segments"]

assert run("unify", "store", "3", "1") == "unified kind 3 into kind 1\n"
assert info("store")["segments"] == segments
assert run("cat", "store") == "".join(before + after)
assert [row.split(None, 3) for row in run("kinds", "store").splitlines()[1:]] == [
    ["1", "1800000", "1", "<1> pdcp buffer <2> bearer=<3> bytes=<4>"],
    ["2", "100000", "2", "<1> calibration of branch <2> passed in <3> ms"],
    ["4", "100000", "1000002", "<1> calibration of branch <2> failed in <3> ms"],
]

reworded = "".join(line for line in after if " state " in line)
assert run("search", "store", "--kind", "1", "--slot", "2=state") == reworded
