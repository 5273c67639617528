# radiolog

A log store that finds the fixed wording in repetitive messages. It seals lines as template numbers
and values, and searches them without rebuilding any but those that it prints.

Build it with `stet build -o tmp/radiolog`, and put that on your PATH.

```console
$ radiolog init logs
$ radiolog add logs <<END
10:00:01 RU-0042 cell=007 attach accepted for ann
10:00:02 RU-0042 fan speed  900 rpm
10:00:03 RU-0107 fan speed 1200 rpm
END
added 3 lines from line 1, with 2 new kinds
$ radiolog mark logs v2
marked v2 before line 4
$ radiolog add logs <<END
11:00:01 RU-0107 cell=012 attach accepted for bob
11:00:02 RU-0107 beam 03 lost
END
added 2 lines from line 4, with 2 new kinds
$ radiolog merge logs
kinds: 4 -> 3
segments: 2 -> 1
$ radiolog kinds logs
kind  lines  first line  wording
   1      2           1  <1>:<2>:<3> <4> cell=<5> attach accepted for <6>
   2      2           2  <1>:<2>:<3> <4> fan speed  <5> rpm
   4      1           5  <1>:<2>:<3> <4> beam <5> lost
$ radiolog kinds logs --new-after v2
kind  lines  first line  wording
   4      1           5  <1>:<2>:<3> <4> beam <5> lost
$ radiolog search logs --kind 1 --slot 5=007
10:00:01 RU-0042 cell=007 attach accepted for ann
$ radiolog search logs -n --value RU-0107 'fan speed'
3:10:00:03 RU-0107 fan speed 1200 rpm
```

## Commands

| Command | What it does |
|-|-|
| `init STORE` | Makes an empty store. `--share` is the percentage of fixed words that templates must share to be unified (70), and `--segment-bytes` the most text in a segment (4 MiB). `--slot-word WORD`, which may be repeated, makes that word always a slot. |
| `add STORE [FILE]` | Seals the lines of a file or of standard input. They all appear at once, when the input ends. |
| `mark STORE NAME` | Records an upgrade after the lines so far, or before `--line N`. Without `--line`, it's refused if an add stores lines while it waits its turn, since they could be from either side of the upgrade. NAME can't be empty or have a control character. |
| `merge STORE` | Unifies similar kinds, and joins small segments. |
| `unify STORE ID ID` | Makes just those two kinds one. See "Unifying two kinds". |
| `cat STORE` | Prints every line, exactly as it was added. |
| `search STORE [CONDITION...]` | Prints the matching lines. `-n` numbers them, and `--stats` says how much was skipped. |
| `kinds STORE [CONDITION...]` | Counts the matching lines by kind, commonest first. |
| `values STORE N --kind ID [CONDITION...]` | Counts the matching lines by what's in slot `<N>` of that kind: commonest first, and then earliest. Each value comes with its first matching line. `02` isn't `2`. |
| `compare STORE MARK [CONDITION...]` | Counts the matching lines on each side of the mark by message, whatever their kinds. See "What an upgrade changed". |
| `info STORE` | Shows the sizes, the settings and the marks. |

A line matches if it meets all of the conditions:

| Condition | The line |
|-|-|
| `TEXT` | contains exactly this text |
| `--value VALUE` | has this as a whole word, anywhere |
| `--kind ID` | is of this kind |
| `--slot N=VALUE` | has this in slot `<N>` of that kind |
| `--new-after MARK` | is of a kind that first appeared after this upgrade |
| `--before MARK` | is before this mark |
| `--after MARK` | is after this mark. With `--before`, that keeps the lines between two marks |

A merge unifies whole kinds, and compares each with at most 128 others, so copies of one message can
end up under two kinds. `--kind` can therefore miss some of them, and so can `--new-after`. A search
by text or `--value` finds them all.

Words are separated by spaces, tabs, carriage returns and `= , ; : ( ) [ ] { } < > " ' |`. The exit
code is 1 for a failure, 2 for a wrong command line, and otherwise 0, even if nothing matched. A
report whose reader has gone, as with `| head`, ends with 141. A change that was saved exits with 0,
even if its summary couldn't be printed.

If short messages that differ in a name, such as `login ann`, each get a kind of their own, use a
lower `--share`. Every command loads all of the kinds, at a kilobyte or more of memory each, and
lines that have no wording in common take more room than their text. Millions of blank lines, or one
line of tens of megabytes, take gigabytes of memory to add.

## What an upgrade changed

`kinds` can hide a change, since `completed` and `failed` may share a kind. `compare` goes by
message instead. Two lines are one message if they have slots from the start in the same places, and
the same other words, whatever separates them. The limit is that each name, such as `ann`, makes its
own message.

```console
$ radiolog compare radio v2
lines: 6 -> 8
before  after  change  wording
     0      1     new  <*> calibration of branch <*> failed in <*> ms
     1      3   x2.25  <*> handover of ue=<*> to cell=<*> failed
     5      4   x0.60  <*> handover of ue=<*> to cell=<*> completed
$ radiolog values radio 3 --kind 1 --after v2 failed
lines  first line  value
    2           9  2
    1           7  02
```

The first line gives each side's size: all of its lines within `--after` and `--before`, whatever
the other conditions. If either is 0, nothing is printed and the exit code is 1. Each message with a
matching line gets a row, worded as the first such line is. The rows come in this order:

| Change | The message |
|-|-|
| `new` | has no line before the mark, anywhere in the store, whatever the conditions |
| `?` | would be `new`, but damage hides some lines before the mark |
| `again` | has lines before the mark, but none of them matches |
| `x2.25` | has this share of the side after, divided by its share of the side before. The largest comes first |
| `gone` | has no matching line after the mark |

Ties go to the row with more lines, and then to the earlier first matching line.

## Unifying two kinds

If an upgrade rewords `buffer status` as `buffer state`, a merge makes them one kind again, but it
may also fold `failed` into `passed`. `unify` changes only the two kinds that you name, in either
order, and joins no segments.

```console
$ radiolog unify pdcp 3 1
unified kind 3 into kind 1
$ radiolog kinds pdcp
kind  lines  first line  wording
   1      4           1  <1> pdcp buffer <2> bearer=<3> bytes=<4>
   2      1           2  <1> calibration of branch <2> passed in <3> ms
   4      1           5  <1> calibration of branch <2> failed in <3> ms
```

The older kind keeps its id and its first line, takes the other's lines, and gets a slot wherever
the two wordings differ. The other id is never used again. A later merge still unifies all the kinds
that are similar, such as 2 and 4 here.

The two kinds need the same number of words and, as in a merge, the store's `--share` of their fixed
words in common. So at 70%, `link is up` and `link is down` are refused. That exits with 1, as does
an id that's unknown or already unified, or any damaged or missing segment. The same id twice exits
with 2. A refusal changes nothing.

## Slots

A number is a slot from the start, and most other words are fixed until similar lines show that they
vary. A hex word has an even number of characters, all from `0-9a-f` or all from `0-9A-F`. It's a
slot from the start if the word before or after it is a hex word, or is a slot from the start by
another rule. So dumps of one length make one kind, and so do MAC addresses, while `dB`, `added`,
and `be` in `could not be sent` stay fixed. The limit is that `dead` in `link 3 dead` becomes a
slot. So if a store has the kind `unit port <1> dead now`, from `eth0` and `eth1`, then
`unit port eth10 dead now` gets a new kind, and can be listed as new. A merge unifies the two only
if they share enough.

If a placeholder such as `NA` can stand in place of a number, give it to `init` as a `--slot-word`,
and exactly that word is always a slot from the start. Otherwise rows of numbers and `NA` make a
kind for most lines, which is slow and bulky. A slot word can't be empty, or hold a separator or a
line feed.

These are always slot words too, so that a new month or day doesn't make a message new. `info` lists
only the slot words that you gave.

`Jan Feb Mar Apr May Jun Jul Aug Sep Oct Nov Dec Mon Tue Wed Thu Fri Sat Sun`

The limits are that `Sat` for a satellite becomes a slot, and that other spellings, such as `JAN`
and `January`, still need `--slot-word`.

A store that was made before any of these rules goes on without that rule, in later adds too, so
that its old lines never look new when they come again. Without the last, a new month still makes
its messages new. To get the rules, or other slot words, copy its lines into a new store:

```sh
radiolog cat old > lines && radiolog init new && radiolog add new lines
```

Give `init` the settings that `info old` shows, and make each of its marks again with
`radiolog mark new NAME --line N`. The lines keep their numbers, and the kinds get new ids.

A build that lacks any of these rules can't read a store that this one has made or changed, and
calls its manifest damaged.

## Slow or bulky input

A message with many words that vary, but aren't slots from the start, can make a kind for most of
its lines. Its store is then several times the size of its text, and every command has to load those
kinds. These adds were timed on four cores:

| Input | Text | Add | Memory | Store |
|-|-:|-:|-:|-:|
| 400,000 rows of 40 `on`/`off` flags, at even odds | 61 MB | 14 s | 1 GB | 266 MB |
| The same, with `--slot-word on --slot-word off` | 61 MB | 1.5 s | 0.3 GB | 3 MB |
| 100,000 rows of 200 flags, with one in 20 `off` | 62 MB | 48 s | 0.5 GB | 112 MB |
| 400,000 rows of 64 single hex digits | 52 MB | 16 s | 2.5 GB | 425 MB |
| The same, with `a` to `f` as six slot words | 52 MB | 2.4 s | 0.6 GB | 13 MB |
| 1,200,000 rows of 48 hex samples of an odd width (`%03x`) | 234 MB | 19 s | 2.2 GB | 1 GB |

With 40 flags and one in 20 `off`, the add takes 2 s. The time still grows faster than the number of
rows, so millions of rows of flags can take minutes. Wider rows, and flags with names such as
`fan=on`, get there sooner. Rows of numbers and a placeholder such as `NA` are bulky too.

`--slot-word` helps if the words that vary are few enough to list, as flags, placeholders and single
hex digits are. It has to be given to `init`, so an existing store has to be copied, as above. It's
little help with hex of three digits or another odd width, which would take hundreds of words or
more. Print those with an even width, or with `0x` before each.

## How it's stored

`STORE/manifest` has the kinds, the marks and a checksum for each file in `STORE/segments`. A
command takes effect when it replaces the manifest. A segment has a template for each kind in it, a
bit-packed column of values for each slot, and each line's template number. Back up and restore a
store as a whole: a change takes any segment that the manifest doesn't list for a leftover, and
removes it.

`add`, `mark`, `merge` and `unify` take turns in the order that you started them, and readers carry
on meanwhile. Those started at nearly the same instant may go either way. One that fails or is
killed neither blocks nor reorders the others. While it waits, each has an empty file
`STORE/.waiting-*`. If that's left behind, the next writer removes it.

You can rotate a store at any time, by renaming its folder or pointing a link at another. A command
that's running or waiting finishes on the store that it started with, or else exits with 1 and
changes neither. A move to another disk is really a copy, so let the writers finish first.

An add opens its FILE before it waits, and fails at once if it can't. It stores that file even if
it's then renamed or removed. **Emptying a file in place isn't covered,** as with `> radio.log` or
logrotate's `copytruncate`: a waiting add then stores only what was written since, and exits with 0.

`cat`, `search`, `kinds`, `values` and `compare` leave out each damaged or missing segment whole,
answer from all of the others, and exit with 1. Standard error names each such file, and its first
and last line numbers. The other lines keep their numbers, and kinds keep their first lines. A
segment that's wholly outside `--after` and `--before` isn't read, so damage there is ignored,
except that `compare` needs every line before its mark. A side's size doesn't include lost lines. A
damaged manifest stops every command.

On four cores, five million made-up radio lines (427 MB) took 1.7 s to add and 56 MB to store.
Counting them by kind took under 0.01 s, and a search for a value about 0.1 s. `compare` rebuilds
every line before its mark, and took 0.7 s for four million. If each of those is a message of its
own, it takes 7 s and 1.5 GB of memory.

## What's proved, and what's tested

**Proved**

Each proof is about one part of a store: its list of kinds, a single segment, or the lines that
`compare` is given. They hold for the calls that succeed. That a valid command isn't refused is only
tested. A message here is what it is in `compare`, so each name makes its own.
- Two wordings are unified only if they share the required proportion of each one's fixed words.
  Through any adds, merges and unifies, a kind still fits each line that it was given, and still has
  that proportion of the line's fixed words.
- When a message comes again, it never gets a kind that's newer than the message itself, though it
  may get a different kind. No merge or `unify` makes a message's kind look newer, and `--new-after`
  leaves out every kind that appeared before the mark.
- `unify` removes the newer kind, and gives the older a slot just where either had one or they
  differ. The older keeps its id and its first line, and every other kind keeps its id, its first
  line and its wording. That the other kinds keep the lines that they have is only tested, and later
  copies of those lines may go to the unified kind.
- In one store, changing a line's spacing, or swapping a number or slot word for another, never
  changes which of its words are slots from the start. That doesn't cover a digit in a name: `eth9`
  is fixed, and `eth10` is a slot.
- A sealed segment holds each of its lines, in order and with the kind that it was given, and its
  packed columns give back their values.
- In such a segment, a search picks every line that meets all of the conditions, and no other,
  whichever templates it skips. Each of those lines is counted once, under its kind.
- `compare` counts each matching line once, under its message and on its side of the mark, however
  the lines are divided into segments. It calls a message `new` just if no line before the mark,
  matching or not, is that message, and no damage was found there. A ratio is rounded to the nearest
  hundredth, with halves going up. Putting those answers in the table, with one row for each message
  that has a matching line, is only tested.
- When a merge chooses segments to join, it takes each once, in order.
- No command opens a saved segment or accepts a manifest unless its checksum is right.

The code that joins those parts into a store is only tested:
- In a change: splitting the input into lines, numbering them, passing them on to be given kinds and
  sealed, joining segments, giving lines their new kinds in a merge or `unify`, and saving and
  removing files.
- In an answer: choosing the segments to read, leaving out damaged ones, adding up the segments'
  counts by kind, and printing. So is what `compare` is given: its lines, their sides, the sides'
  sizes and whether damage hides a line before the mark.
- In both: parsing the command line.

**Checked on every call**
- Before a segment is saved, its text is rebuilt and compared with its lines, byte for byte.
- When a manifest is read, its kinds have to be in order of age, and each has to have the required
  proportion of fixed words. A batch's line numbers have to come after every kind's first line.
- Each kind in a segment that's searched or counted has to be in the store's list of kinds.

**Only tested**
- A whole store gives back every line exactly, a search finds just the lines that match, each line
  is counted once, and an old message is never listed as new. Generated adds, merges and unifies are
  compared with a plain list of lines, and a script runs two million through the built program.
- A whole store's comparison, with its changes, order and wordings, is the same whatever the merges,
  share and segment size, and `values` counts each matching line once. Both are checked against a
  plain list of lines, with and without damage, and a script runs four million lines through them.
- Similar kinds do get unified, and copies of a message get the same kind until a merge. NOTES.md
  has the limits of both.
- Words are separated by the bytes that are listed above, and numbers, hex words, slot words, months
  and weekdays are told from fixed words as this page and NOTES.md say. Stores that earlier builds
  saved, in src/samples, are read and added to as they were then.
- A command happens completely or not at all, under simulated kills, power cuts and disk failures,
  and beside other commands. A reader that's stuck doesn't hold up a merge, or lose lines to it.
- A command finishes on the store that it started with, whenever that store is rotated. A waiting
  add stores the file that it was given.
- Writers take effect in the order that they started, whichever of them fail or are killed.
- A changed, truncated, missing or swapped segment is reported, and so is a changed or truncated
  manifest. An older manifest is noticed only if a segment that it lists has gone.
- Damage costs only the lines of the damaged segments, and an answer that lacks them exits with 1.
- A mark that waited goes where it was given or is refused. A mark with a bad name is refused.
