#!/usr/bin/env python3
"""Rotates a store and its logs while adds of $PROGRAM wait, and kills some of the adds."""
import os
import time

from program import finish, run, start


def start_waiting(log):
    """Starts an add, and returns once it has its ticket."""
    names = os.listdir("store")
    process = start("add", "store", log)
    deadline = time.monotonic() + 60
    while os.listdir("store") == names:
        assert time.monotonic() < deadline
        time.sleep(0.01)
    return process


run("init", "store")

# This is more than a pipe holds, so the add has its turn once it's written.
fed = "slow feed 1\n" * 100_000
slow = start("add", "store")
slow.stdin.write(fed.encode())
slow.stdin.flush()

parts = [f"part {number}\n" * 1000 for number in range(12)]
adds = []
for part in parts:
    with open("radio.log", "w") as log:
        log.write(part)
    adds.append(start_waiting("radio.log"))
    os.replace("radio.log", "radio.log.1")

os.mkfifo("pipe")
piped = start_waiting("pipe")
with open("pipe", "w") as pipe:
    pipe.write("piped\n")

for killed in adds[1::2]:
    killed.kill()
    killed.wait()

os.rename("store", "old")
run("init", "store")
run("add", "store", text="fan stopped\n")

finish(slow)
run("add", "old", text="last\n")
for process in [*adds[::2], piped]:
    finish(process)

assert run("cat", "old") == fed + "".join(parts[::2]) + "piped\nlast\n"
assert run("cat", "store") == "fan stopped\n"
assert sorted(os.listdir("old")) == ["manifest", "segments"]
