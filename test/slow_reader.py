#!/usr/bin/env python3
"""Merges a store with $PROGRAM while a reader of it is stuck on a full pipe."""
import os
import subprocess


def command(name, *arguments):
    return [os.environ["PROGRAM"], name, "store", *arguments]


def run(name, *arguments, text=b""):
    done = subprocess.run(
        command(name, *arguments), input=text, stdout=subprocess.PIPE, check=True, timeout=60)
    return done.stdout


# Each pair of adds makes two segments that a merge joins, with far more text than a pipe holds.
run("init", "--segment-bytes", "300000")
texts = [b"fan %d on\n" % number * 12_000 for number in range(40)]
for text in texts:
    run("add", text=text)

with subprocess.Popen(command("cat"), stdout=subprocess.PIPE) as reader:
    printed = reader.stdout.read(1)
    assert run("merge").endswith(b"segments: 40 -> 20\n")
    run("add", text=b"too late for the reader\n")
    printed += reader.stdout.read()

assert reader.returncode == 0
assert printed == b"".join(texts)

# The segments that were kept for the reader go with the next change.
assert len(os.listdir("store/segments")) == 61
run("mark", "v2")
assert len(os.listdir("store/segments")) == 21
