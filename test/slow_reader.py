#!/usr/bin/env python3
"""Merges a store with $PROGRAM while a reader of it is stuck on a full pipe."""
import os

from program import run, start


# Each pair of adds makes two segments that a merge joins, with far more text than a pipe holds.
run("init", "store", "--segment-bytes", "300000")
texts = [f"fan {number} on\n" * 12_000 for number in range(40)]
for text in texts:
    run("add", "store", text=text)

with start("cat", "store") as reader:
    printed = reader.stdout.read(1)
    assert run("merge", "store").endswith("segments: 40 -> 20\n")
    run("add", "store", text="too late for the reader\n")
    printed += reader.stdout.read()

assert reader.returncode == 0
assert printed.decode() == "".join(texts)

# The segments that were kept for the reader go with the next change.
assert len(os.listdir("store/segments")) == 61
run("mark", "store", "v2")
assert len(os.listdir("store/segments")) == 21
