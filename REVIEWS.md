# Reviews

## 2027-01-08, at 13cc0bf

I found two bugs, and neither is new with `unify`. These all gave the right answers:
- 364 random stores of adds, merges and unifies, with `cat`, `search`, `kinds`, `values` and
  `compare` checked against a model of my own.
- Odd text (a byte-order mark, CR LF, NUL, bytes that aren't UTF-8, `<1>`, negative values), odd
  ids, the largest `--segment-bytes`, lines of 1.5 MB, 64 MB of hex dumps and 500,000 kinds.
- `cat s | add s`, a linked or hard-linked store, a store inside another, a segment cut short, an
  input file emptied while it's read, a killed add, and adds, unifies, readers and a merge at once.

### Bug 1: an add wipes out a store that replaced its own while it ran

Rotate a store while an add is still reading its input:

```sh
radiolog init s
(sleep 2; echo 'slow feed 1') | radiolog add s &
sleep 1; mv s s.old; radiolog init s
echo 'fan stopped 1' | radiolog add s
radiolog mark s v2
echo 'fan stopped 2' | radiolog add s
wait; radiolog cat s
```

**Right:** `s` still has both `fan stopped` lines and the mark, since what a command "reported as
stored stays stored" (NOTES.md, rule 6). The slow add may fail, or add its line to either store.

**Seen:** every command reports success, and `cat s` prints only `slow feed 1`, with exit 0. Both
lines and the mark are gone for good: one segment file was overwritten and the other removed.
`s.old` is empty.

If the old store had a line before the slow add, the new store loses its lines in the same way, and
is also left damaged: `cat` says that `1.segment` is damaged, and later adds are refused. Pointing a
link at a new store during the add (`ln -sfn day2 current`) loses that store's lines too.

### Bug 2: adding rows of on/off flags takes minutes

```sh
python3 -c "import random
random.seed(1)
for i in range(400000): print(i, 'state', *random.choices(['on', 'off'], k=40))" > flags
radiolog init s; radiolog add s flags
```

**Right:** seconds. This is 61 MB of one status message, and README.md has 427 MB added in 1.7 s.

**Seen:** 160 s, in each of two runs, with 213,128 kinds and a store of 266 MB. Half as many lines
take 41 s, and I stopped twice as many after 400 s. Other writers wait meanwhile.

A store made with `--slot-word on --slot-word off` takes 1.1 s and 3.4 MB. But README.md warns of a
slow add only for a placeholder in place of a number, and an existing store's slot words can't be
changed when an upgrade brings such a message.

### Known gaps that could hurt, for the owner to decide

README.md or NOTES.md names each of these, and I saw each happen.

1. **After `unify`, a kind that wasn't named can stop getting its lines.** Add `pdcp buffer status
   for bearer 1`, and then the same with `overflow` and with `state`, one add each. After
   `unify s 1 3`, later `overflow` lines go to kind 1. Kind 2 is still listed, but `--kind 2` misses
   them with no warning, so the overflows seem to have stopped. The ticket wanted to keep such kinds
   apart, though it also asks that later adds go as they would after a merge.
2. **Restoring only an older manifest loses lines silently.** Copy it, add a line, and put the copy
   back. `cat` lacks the line and exits with 0, and the next `mark` removes the line's segment.
3. **`--new-after` can miss a new failure.** It lists `calibration ... failed` until a merge folds
   that into `passed`, and never lists `handover ... failed` if `started` and `completed` already
   share a kind. `compare` does list that as new.
4. **An old message can be listed as new when a name gains a digit.** With `link eth9 is up` before
   the mark, `link eth10 is up` is new in `compare` and `--new-after`. README.md's `eth10 dead`
   example is new too, and `unify` refuses to mend it at 70%.
5. **One missing or truncated segment stops every later add,** and no command gives it up. The way
   out is to copy the lines to a new store.
6. **`unify` refuses short rewordings,** such as `link is up` and `link is down`. This is the open
   question in NOTES.md.
7. **A line that's split between two adds becomes two lines.** `temp 4` and then `2 C` come back
   with a line feed between them, as could happen when a growing file is added in pieces.
8. **Some input is costly.** 44 MB of numbers and `NA` took 26 s and 1 GB without `--slot-word`, and
   16 MB of blank lines took 2 GB.
