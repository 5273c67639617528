#!/usr/bin/env python3
"""Adds many rows of on/off flags with $PROGRAM, which has to take seconds and not minutes."""
import os
import random
import subprocess


def run(*arguments, text=""):
    done = subprocess.run(
        [os.environ["PROGRAM"], *arguments],
        input=text, stdout=subprocess.PIPE, text=True, check=True, timeout=60)
    return done.stdout


def rows(count, width, weights):
    rng = random.Random(1)
    return "".join(
        f"{row} state {' '.join(rng.choices(['on', 'off'], weights, k=width))}\n" for row in range(count))


text = rows(400_000, 40, [1, 1])
run("init", "store")
assert run("add", "store", text=text).endswith("with 213,128 new kinds\n")
assert run("cat", "store") == text
