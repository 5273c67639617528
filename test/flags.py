#!/usr/bin/env python3
"""Adds many rows of on/off flags with $PROGRAM, which has to take seconds and not minutes."""
import random
import sys

from program import run

# The kinds that an earlier build gave, in up to ten minutes, with one flag in this many off.
KINDS = {2: 213_128, 5: 110_449, 10: 18_180, 20: 2_855}


# slow/flags.sh runs the other odds.
for odds in map(int, sys.argv[1:] or [10, 20]):
    rng = random.Random(1)
    text = "".join(
        f"{row} state {' '.join(rng.choices(['on', 'off'], [odds - 1, 1], k=40))}\n"
        for row in range(400_000))

    store = f"store{odds}"
    run("init", store)
    assert run("add", store, text=text).endswith(f"with {KINDS[odds]:,} new kinds\n"), store
    assert run("cat", store) == text, store
