#!/usr/bin/env python3
"""Asks $PROGRAM what an upgrade changed in four million lines, before and after a merge."""
import collections
import random

from program import run

# Each message's lines before the upgrade and after it, and its change, in the order of the rows.
MESSAGES = [
    (0, 12, "new", "{} calibration of branch {} failed in {} ms"),
    (4_399, 162_264, "x33.37", "{} handover of ue={} to cell={} failed"),
    (1_840_000, 1_887_736, "x0.93", "{} handover of ue={} to cell={} completed"),
    (50_000, 49_988, "x0.90", "{} calibration of branch {} passed in {} ms"),
    (5_601, 0, "gone", "{} sleep mode {} entered for {} s"),
]


def side(rng, column):
    forms = [message[3] for message in MESSAGES for _ in range(message[column])]
    rng.shuffle(forms)
    return [
        form.format(f"RU-{rng.getrandbits(8):04}", index, rng.getrandbits(5)) + "\n"
        for index, form in enumerate(forms)]


rng = random.Random(1)
before, after = side(rng, 0), side(rng, 1)
run("init", "store")
run("add", "store", text="".join(before + after))
run("mark", "store", "v2", "--line", str(len(before) + 1))

comparison = "lines: 1900000 -> 2100000\n before    after  change  wording\n" + "".join(
    f"{earlier:7}  {later:7}  {change:>6}  {form.replace('{}', '<*>')}\n"
    for earlier, later, change, form in MESSAGES)

failures, first_lines = collections.Counter(), {}
for number, line in enumerate(after, len(before) + 1):
    if line.endswith(" failed\n"):
        unit = line.split()[0]
        failures[unit] += 1
        first_lines.setdefault(unit, number)

units = "lines  first line  value\n" + "".join(
    f"{count:5}  {first_lines[unit]:10}  {unit}\n" for unit, count in failures.most_common())

for _ in range(2):
    assert run("compare", "store", "v2") == comparison
    [kind] = [row.split()[0] for row in run("kinds", "store", "handover").splitlines()[1:]]
    assert run("values", "store", "1", "--kind", kind, "--after", "v2", "failed") == units
    assert run("search", "store", "--after", "v2") == "".join(after)
    run("merge", "store")
