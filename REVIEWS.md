# Reviews

## 2027-01-08, at 13cc0bf

I found two bugs, and neither is new with `unify`. These all gave the right answers:
- 364 random stores of adds, merges and unifies, with `cat`, `search`, `kinds`, `values` and
  `compare` checked against a model of my own.
- Odd text (a byte-order mark, CR LF, NUL, bytes that aren't UTF-8, `<1>`, negative values), odd
  ids, the largest `--segment-bytes`, lines of 1.5 MB, 64 MB of hex dumps and 500,000 kinds.
- `cat s | add s`, a linked or hard-linked store, a store inside another, a segment cut short, an
  input file emptied while it's read, a killed add, and adds, unifies, readers and a merge at once.

### Bug 1: an add wipes out a store that replaced its own while it ran

Rotate a store while an add is still reading its input:

```sh
radiolog init s
(sleep 2; echo 'slow feed 1') | radiolog add s &
sleep 1; mv s s.old; radiolog init s
echo 'fan stopped 1' | radiolog add s
radiolog mark s v2
echo 'fan stopped 2' | radiolog add s
wait; radiolog cat s
```

**Right:** `s` still has both `fan stopped` lines and the mark, since what a command "reported as
stored stays stored" (NOTES.md, rule 6). The slow add may fail, or add its line to either store.

**Seen:** every command reports success, and `cat s` prints only `slow feed 1`, with exit 0. Both
lines and the mark are gone for good: one segment file was overwritten and the other removed.
`s.old` is empty.

If the old store had a line before the slow add, the new store loses its lines in the same way, and
is also left damaged: `cat` says that `1.segment` is damaged, and later adds are refused. Pointing a
link at a new store during the add (`ln -sfn day2 current`) loses that store's lines too.

### Bug 2: adding rows of on/off flags takes minutes

```sh
python3 -c "import random
random.seed(1)
for i in range(400000): print(i, 'state', *random.choices(['on', 'off'], k=40))" > flags
radiolog init s; radiolog add s flags
```

**Right:** seconds. This is 61 MB of one status message, and README.md has 427 MB added in 1.7 s.

**Seen:** 160 s, in each of two runs, with 213,128 kinds and a store of 266 MB. Half as many lines
take 41 s, and I stopped twice as many after 400 s. Other writers wait meanwhile.

A store made with `--slot-word on --slot-word off` takes 1.1 s and 3.4 MB. But README.md warns of a
slow add only for a placeholder in place of a number, and an existing store's slot words can't be
changed when an upgrade brings such a message.

### Known gaps that could hurt, for the owner to decide

README.md or NOTES.md names each of these, and I saw each happen.

1. **After `unify`, a kind that wasn't named can stop getting its lines.** Add `pdcp buffer status
   for bearer 1`, and then the same with `overflow` and with `state`, one add each. After
   `unify s 1 3`, later `overflow` lines go to kind 1. Kind 2 is still listed, but `--kind 2` misses
   them with no warning, so the overflows seem to have stopped. The ticket wanted to keep such kinds
   apart, though it also asks that later adds go as they would after a merge.
2. **Restoring only an older manifest loses lines silently.** Copy it, add a line, and put the copy
   back. `cat` lacks the line and exits with 0, and the next `mark` removes the line's segment.
3. **`--new-after` can miss a new failure.** It lists `calibration ... failed` until a merge folds
   that into `passed`, and never lists `handover ... failed` if `started` and `completed` already
   share a kind. `compare` does list that as new.
4. **An old message can be listed as new when a name gains a digit.** With `link eth9 is up` before
   the mark, `link eth10 is up` is new in `compare` and `--new-after`. README.md's `eth10 dead`
   example is new too, and `unify` refuses to mend it at 70%.
5. **One missing or truncated segment stops every later add,** and no command gives it up. The way
   out is to copy the lines to a new store.
6. **`unify` refuses short rewordings,** such as `link is up` and `link is down`. This is the open
   question in NOTES.md.
7. **A line that's split between two adds becomes two lines.** `temp 4` and then `2 C` come back
   with a line feed between them, as could happen when a growing file is added in pieces.
8. **Some input is costly.** 44 MB of numbers and `NA` took 26 s and 1 GB without `--slot-word`, and
   16 MB of blank lines took 2 GB.

## 2027-01-08, a second review, at 7736bae

I looked where the review above didn't, and found two more bugs, both in commands that have to wait
their turn. Below, `sleep 3 | radiolog add s` stands for any slow writer. I saw both bugs behind an
ordinary slow `merge` too. These all gave the right answers:
- 300 random stores, a third of them begun by the earlier build, with damaged segments, `--after`
  and `--before` together. I checked `cat`, `search`, the total of `kinds` and 1,565 comparisons
  against a model of my own.
- 105 merges and unifies that were killed while they ran.
- Input from a terminal, a named pipe, a non-blocking pipe, a socket that's reset, a half-read file
  and a growing one. Closed standard streams, and low limits on file size and on open files.
- Odd paths for a store, and marks and texts that begin with a dash or aren't UTF-8.
- 12,000 segments, 20,000 different messages, JSON, base64, `hexdump -C` and rows of 4,096 words.

### Bug 3: an add that waits stores another file than the one it was given

Rotate a log after its add has started, while the add waits:

```sh
radiolog init s; seq -f 'fan stopped %g' 1000 > radio.log
sleep 3 | radiolog add s &
sleep 1; radiolog add s radio.log &
sleep 1; mv radio.log radio.log.1; echo 'log opened' > radio.log
wait; radiolog cat s
```

**Right:** the 1,000 lines that `radio.log` had when the add was given it (NOTES.md, rule 1), or
else a failure. With `add s < radio.log`, the same script stores all 1,000.

**Seen,** in 10 runs of 10: `added 1 line`, with exit 0, and `cat` prints only `log opened`. If the
new file is empty, it's `added no lines`. A script that trusts the exit code never stores the
rotated lines, and they go when `radio.log.1` does.

### Bug 4: a mark or an add overtakes an add that's waiting

```sh
radiolog init s; echo 'boot 1' | radiolog add s
sleep 3 | radiolog add s &
sleep 1; echo 'fan alarm 1' | radiolog add s &
sleep 1; radiolog mark s v2
wait; radiolog compare s v2; radiolog kinds s --new-after v2
```

**Right:** `fan alarm` isn't new (rule 5), since its add had all of its input a second before the
mark was given. The mark may go after that line, or be refused.

**Seen,** in 5 runs of 10: `marked v2 before line 2`, with no warning, and both reports list
`fan alarm` as new. In the other 5 the mark was refused, as README.md describes.

Adds overtake each other too:

```sh
radiolog init s
sleep 5 | radiolog add s &
for i in 1 2 3 4; do sleep 1; echo "part $i" | radiolog add s & done
wait; radiolog cat s
```

**Right:** parts 1, 2, 3, 4, "in my order" (rule 1). **Seen:** another order in 10 runs of 10, such
as 4, 3, 2, 1. So one unit's regular adds are shuffled for good if they queue behind a merge.

README.md says only that "writers take turns". The owner may accept any order for adds that overlap,
but no page warns of it.

### More known gaps that could hurt, for the owner to decide

Each follows from a rule in README.md or NOTES.md, and I saw each happen.

9. **`compare` can show a new failure as no change.** Each of these pairs, split by a mark, is one
   row at `x1.00`, and `--new-after` lists none of them:
   - `event 5G_CELL_UP` and `event 5G_CELL_DOWN`, since the whole name is a slot.
   - `selftest \e[32mpassed\e[0m` and `selftest \e[31mfailed\e[0m`, in a colored log. There,
     `--value failed` finds nothing either.
   - `pa temp < 85` and `pa temp > 85`. The row is worded with `<`.
10. **In syslog's format, an old message is new when the month changes.** With `Jan 31 23:59:01
    RU-01 fan ok` before the mark and the same on `Feb  1` after it, `compare` has one `gone` and
    one `new`, and `--new-after` lists it. `rnti=AB3F` after `rnti=4A21` is also `new` in `compare`.
11. **An empty field moves the later values to other slots.** `cnt 5,,7` and `cnt 5,9,` share the
    kind `cnt <1>,,<2>`, and `values` counts the 9 with the 7, though it's from another column.
12. **Hex samples of an odd width make a kind for most lines,** as the flags of bug 2 do. 232 MB of
    12-bit samples (`%03x`, 48 to a line) took 72 s to add and 1 GB of disk. 53 MB of single hex
    digits, 64 to a line, took 108 s. Merging 57 MB of `%03X` took 52 s and unified nothing.
13. **Stopping an add of a live feed keeps none of it.** After Ctrl-C, SIGTERM or SIGHUP, the store
    has none of the lines that the add had read.

Also seen: if a store with no lines loses its empty `segments` folder, as it would in git, `add`
fails with "no such file or folder", and `init` says that there's already a store.
