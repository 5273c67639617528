#!/bin/sh
# Runs bytes that aren't text through the built program, $PROGRAM. It starts in an empty folder.
set -eu

python3 -c 'import random, sys; sys.stdout.buffer.write(random.Random(1).randbytes(3_000_000))' > noise
"$PROGRAM" init store --segment-bytes 500000
cat noise | "$PROGRAM" add store
"$PROGRAM" cat store | cmp - noise

word=$(printf 'n\377')
"$PROGRAM" init worded --slot-word "$word"
printf 'fan %s\n' 1 "$word" | "$PROGRAM" add worded | grep -q 'with 1 new kind$'
"$PROGRAM" info worded | LC_ALL=C grep -q -e "--slot-word $word\$"
