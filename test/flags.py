#!/usr/bin/env python3
"""Adds many rows of on/off flags with $PROGRAM, which has to take seconds and not minutes."""
import os
import random
import subprocess


def run(*arguments, text=""):
    done = subprocess.run(
        [os.environ["PROGRAM"], *arguments],
        input=text, stdout=subprocess.PIPE, text=True, check=True, timeout=60)
    return done.stdout


# Uneven odds make fewer kinds, but each is like more of the rows. These are the numbers of kinds
# that an earlier build gave, in up to ten minutes.
rng = random.Random(1)
for one_off_in, kinds in [(2, 213_128), (20, 2_928), (5, 110_281), (10, 18_276)]:
    text = "".join(
        f"{row} state {' '.join(rng.choices(['on', 'off'], [one_off_in - 1, 1], k=40))}\n"
        for row in range(400_000))

    store = f"store{one_off_in}"
    run("init", store)
    assert run("add", store, text=text).endswith(f"with {kinds:,} new kinds\n"), store
    assert run("cat", store) == text, store
