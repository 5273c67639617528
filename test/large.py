#!/usr/bin/env python3
"""Has $PROGRAM store, merge, search and count two million lines of a made-up radio network."""
import random

from program import info, run

USERS = ["ann", "bob", "carla", "dmitri", "eve", "farid"]
CAUSES = ["coverage", "load", "quality", "mobility"]


def message(rng):
    number = rng.randrange
    roll = number(1000)
    if roll < 500:
        return f"INFO  [rrc] report ue={number(2**24):06} rsrp={-number(600, 1300) / 10} cell={number(48):03}"
    if roll < 750:
        return f"INFO  [rrc] handover of ue={number(2**24):06} to cell={number(48):03} cause={rng.choice(CAUSES)}"
    if roll < 900:
        return f"DEBUG [phy] frame {number(1024):4} decoded in {number(900)}us crc=0x{number(2**16):04x}"
    if roll < 990:
        return f"INFO  [env] fan speed {number(800, 3000):4} rpm, temperature {number(200, 700) / 10} C"
    if roll < 999:
        return f"INFO  [oam] user {rng.choice(USERS)} logged in from 10.0.{number(4)}.{number(255)}"
    return f"ERROR [s1ap] link to mme-{number(20):02} lost after {number(9)} retries"


def radio_lines(count):
    rng = random.Random(1)
    for ms in range(0, 7 * count, 7):
        clock = f"{ms // 3600000 % 24:02}:{ms // 60000 % 60:02}:{ms // 1000 % 60:02}.{ms % 1000:03}"
        yield f"2027-01-05 {clock} RU-{rng.randrange(300):04} {message(rng)}\n"


def kinds(*conditions):
    """Returns each listed kind's id, number of lines and wording."""
    rows = [row.split(None, 3) for row in run("kinds", "store", *conditions).splitlines()[1:]]
    return [(kind, int(count), wording) for kind, count, _, wording in rows]


# Alone in its batch, this line makes a kind with "root" as a fixed word, until the merge.
first = "2027-01-04 23:59:59.000 RU-0001 INFO  [oam] user root logged in from 10.0.0.1\n"
novel = "2027-01-06 00:00:00.000 RU-0001 WARN  [phy] beam 07 failed to recover\n"
lines = [first, *radio_lines(2_000_000), novel]

run("init", "store")
run("add", "store", text=first)
run("add", "store", text="".join(lines[1:1_000_000]))
run("mark", "store", "v2")
run("add", "store", text="".join(lines[1_000_000:]))
assert run("merge", "store").startswith("kinds: 8 -> 7\n")

everything = "".join(lines)
assert run("cat", "store") == everything
assert sum(count for _, count, _ in kinds()) == len(lines)
assert run("search", "store", "--new-after", "v2") == novel

for conditions, wanted in [
    (["ll=007 cause=lo"], "ll=007 cause=lo"),
    (["speed  9"], "speed  9"),
    (["--value", "RU-0042"], " RU-0042 "),
    (["--kind", "1", "--slot", "6=eve"], " user eve "),
]:
    expected = [line for line in lines if wanted in line]
    assert expected and run("search", "store", *conditions) == "".join(expected), conditions
    assert sum(count for _, count, _ in kinds(*conditions)) == len(expected), conditions

sizes = info("store")
assert int(sizes["bytes of text"]) == len(everything)
assert int(sizes["bytes in segments"]) < len(everything) / 7
