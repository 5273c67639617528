#!/usr/bin/env python3
"""Adds many dumps, MAC addresses and rows with placeholders with $PROGRAM. Each makes one kind."""
import random

from program import run

rng = random.Random(1)


def counter():
    return rng.choice(["NA", str(rng.randrange(1000))])


MESSAGES = {
    "lower": lambda: f"RU-0042 rx pdu {rng.randbytes(32).hex(' ')}\n",
    "upper": lambda: f"RU-0042 rx pdu {rng.randbytes(32).hex(' ').upper()}\n",
    "macs": lambda: f"peer {rng.randbytes(6).hex(':')} added\n",
    "counters": lambda: f"counters {' '.join(counter() for _ in range(40))}\n",
}


for store, message in MESSAGES.items():
    before, after = ("".join(message() for _ in range(count)) for count in [100_000, 10_000])
    run("init", store, "--slot-word", "NA")
    assert run("add", store, text=before).endswith("with 1 new kind\n"), store
    run("mark", store, "v2")
    run("add", store, text=after)
    assert run("search", store, "--new-after", "v2") == "", store
    assert run("cat", store) == before + after, store
