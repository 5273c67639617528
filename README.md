# radiolog

radiolog is a command that stores repetitive logs, and shows you what an upgrade changed in them.

Radio units in a phone network print millions of lines that differ only in a few numbers and names.
radiolog finds the wording that the lines have in common, so they take little room and are quick to
search and count. Every line comes back exactly as you gave it, and in the same order.

## Getting started

Build the program with `stet build -o tmp/radiolog`, and put it on your PATH with
`PATH=$PWD/tmp:$PATH`. You can then run the examples on this page, in order, in an empty folder.

First make a store, which is a folder, and add some lines to it. These come from standard input, but
you can also name a file after the store.

```console
$ radiolog init radio
$ radiolog add radio <<END
RU-01 handover of ue=7 to cell=1 completed
RU-01 handover of ue=8 to cell=2 failed
RU-02 sleep mode entered for 30 s
RU-02 handover of ue=9 to cell=1 completed
END
added 4 lines from line 1, with 2 new kinds
```

When you upgrade the radio units, mark that place in the store, and go on adding lines.

```console
$ radiolog mark radio v2
marked v2 before line 5
$ radiolog add radio <<END
RU-02 handover of ue=10 to cell=02 failed
RU-01 calibration of branch 3 failed in 95 ms
RU-02 handover of ue=11 to cell=2 failed
RU-01 handover of ue=12 to cell=1 completed
RU-01 handover of ue=13 to cell=2 failed
END
added 5 lines from line 5, with 1 new kind
```

Then ask what changed.

```console
$ radiolog compare radio v2
lines: 4 -> 5
before  after  change  wording
     0      1     new  <*> calibration of branch <*> failed in <*> ms
     1      3   x2.40  <*> handover of ue=<*> to cell=<*> failed
     2      1   x0.40  <*> handover of ue=<*> to cell=<*> completed
     1      0    gone  <*> sleep mode entered for <*> s
```

Each row is one message, with `<*>` in place of its numbers. A calibration has failed for the first
time, failed handovers have 2.4 times the share of the lines that they had, and no unit sleeps any
more. Some changes don't show here, so read "Limits" before you rely on it.

## Words that this page uses

- A **word** is a part of a line between separators. The separators are spaces, tabs, carriage
  returns and `= , ; : ( ) [ ] { } < > " ' |`.
- A **slot** is a place in a line where the word varies. The other words are **fixed**, and a
  **wording** shows both. A word that looks like a number is a **slot from the start**, before any
  other line is seen. "Which words are slots" has the rules.
- A **message** is what a line says, apart from its slots from the start. Two lines are the same
  message if they have those slots in the same places, and the same other words, whatever separates
  them.
- A **kind** is a group of similar messages. It has an id, and a wording with a slot wherever they
  differ. To **unify** two kinds is to make them one.
- The **share** is the percentage of their fixed words that messages need in common to be one kind.
- A **segment** is a file that holds a run of the store's lines. To **seal** lines is to pack them
  into a segment, which never changes afterward. For each of its kinds, a segment has the values of
  the slots and a **template**, which is the text that those lines have in common.
- A **mark** is a name for the place between two lines where an upgrade happened.

## Counting and searching

`kinds` counts the lines by kind, and numbers each kind's slots. Here the completed and the failed
handovers are two messages, but they're similar enough to be one kind.

```console
$ radiolog kinds radio
kind  lines  first line  wording
   1      7           1  <1> handover of ue=<2> to cell=<3> <4>
   2      1           3  <1> sleep mode entered for <2> s
   3      1           6  <1> calibration of branch <2> failed in <3> ms
$ radiolog kinds radio --new-after v2
kind  lines  first line  wording
   3      1           6  <1> calibration of branch <2> failed in <3> ms
```

`values` counts what's in one slot, such as the cells where handovers failed after the upgrade, and
`search` prints the lines themselves.

```console
$ radiolog values radio 3 --kind 1 --after v2 failed
lines  first line  value
    2           7  2
    1           5  02
$ radiolog search radio --kind 1 --slot 3=02
RU-02 handover of ue=10 to cell=02 failed
$ radiolog search radio -n --value RU-02 'sleep mode'
3:RU-02 sleep mode entered for 30 s
```

## Commands

| Command | What it does |
|-|-|
| `init STORE` | Makes an empty store. `--share` sets the share, which is otherwise 70. `--segment-bytes` sets the most text in a segment, which is otherwise 4 MiB. `--slot-word WORD`, which may be repeated, makes that word always a slot. |
| `add STORE [FILE]` | Seals the lines of a file or of standard input. They all appear at once, when the input ends. |
| `mark STORE NAME` | Records an upgrade after the lines so far, or before `--line N`. Without `--line`, it's refused if an add stores lines while it waits its turn, since they could be from either side of the upgrade. NAME can't be empty or have a control character. |
| `merge STORE` | Unifies similar kinds, and joins small segments. |
| `unify STORE ID ID` | Makes just those two kinds one. See "Unifying two kinds". |
| `cat STORE` | Prints every line, exactly as it was added. |
| `search STORE [CONDITION...]` | Prints the matching lines. `-n` numbers them, and `--stats` says how much was skipped. |
| `kinds STORE [CONDITION...]` | Counts the matching lines by kind, commonest first. |
| `values STORE N --kind ID [CONDITION...]` | Counts the matching lines by what's in slot `<N>` of that kind: commonest first, and then earliest. Each value comes with its first matching line. `02` isn't `2`. |
| `compare STORE MARK [CONDITION...]` | Counts the matching lines on each side of the mark by message, whatever their kinds. See "Reading a comparison". |
| `info STORE` | Shows the sizes, the settings and the marks. |

A line matches if it meets all of the conditions:

| Condition | The line |
|-|-|
| `TEXT` | contains exactly this text |
| `--value VALUE` | has this as a whole word, anywhere |
| `--kind ID` | is of this kind |
| `--slot N=VALUE` | has this in slot `<N>` of that kind |
| `--new-after MARK` | is of a kind that first appeared after this upgrade |
| `--before MARK` | is before this mark |
| `--after MARK` | is after this mark. With `--before`, that keeps the lines between two marks |

The exit code is 1 for a failure, 2 for a wrong command line, and otherwise 0, even if nothing
matched. A report whose reader has gone, as with `| head`, ends with 141. A change that was saved
exits with 0, even if its summary couldn't be printed.

## Reading a comparison

`kinds` can hide a change, since `completed` and `failed` may share a kind, so `compare` goes by
message instead.

Its first line gives each side's size: all of its lines within `--after` and `--before`, whatever
the other conditions. If either is 0, nothing is printed and the exit code is 1. Each message with a
matching line gets a row, worded as the first such line is. The rows come in this order:

| Change | The message |
|-|-|
| `new` | has no line before the mark, anywhere in the store, whatever the conditions |
| `?` | would be `new`, but damage hides some lines before the mark |
| `again` | has lines before the mark, but none of them matches |
| `x2.25` | has this share of the side after, divided by its share of the side before. The largest comes first |
| `gone` | has no matching line after the mark |

Ties go to the row with more lines, and then to the earlier first matching line.

## Limits

- **`compare` can't see a change inside a slot or a separator.** `5G_CELL_UP` and `5G_CELL_DOWN`
  both count as numbers, so going from one to the other is no change. Nor is going from `< 85` to
  `> 85`, since `<` and `>` are separators. In a colored log, the color's code joins `passed` or
  `failed` and makes it a number, so that change is hidden too, and `--value failed` doesn't match.
  A search by text finds all of these.
- **Each name makes its own message,** so `login bob` is new in `compare` even after `login ann`.
- **An empty field moves later values to other slots.** `cnt 5,,7` and `cnt 5,9,` are one kind, and
  `values` counts the 7 and the 9 in the same slot, though they're from different columns.
- **An add of a live feed keeps none of its lines if it's stopped,** as by Ctrl-C. An add stores its
  lines only when its input ends, so write a feed to files, and add those.
- **Copies of one message can end up under two kinds,** because a merge unifies whole kinds, and
  compares each with at most 128 others. `--kind` can therefore miss some of them, and so can
  `--new-after`. A search by text or `--value` finds them all.
- **Lines with little in common are slow and bulky.** See "Slow or bulky input".

## Unifying two kinds

If an upgrade rewords `buffer status` as `buffer state`, a merge makes them one kind again, but it
may also fold `failed` into `passed`. `unify` changes only the two kinds that you name, in either
order, and joins no segments.

```console
$ radiolog init pdcp
$ radiolog add pdcp <<END
RU-01 pdcp buffer status bearer=1 bytes=0040
RU-01 calibration of branch 2 passed in 40 ms
RU-02 pdcp buffer status bearer=2 bytes=512
END
added 3 lines from line 1, with 2 new kinds
$ radiolog add pdcp <<END
RU-02 pdcp buffer state bearer=2 bytes=007
RU-01 calibration of branch 3 failed in 95 ms
RU-01 pdcp buffer state bearer=1 bytes=64
END
added 3 lines from line 4, with 2 new kinds
$ radiolog unify pdcp 3 1
unified kind 3 into kind 1
$ radiolog kinds pdcp
kind  lines  first line  wording
   1      4           1  <1> pdcp buffer <2> bearer=<3> bytes=<4>
   2      1           2  <1> calibration of branch <2> passed in <3> ms
   4      1           5  <1> calibration of branch <2> failed in <3> ms
```

The older kind keeps its id and its first line, takes the other's lines, and gets a slot wherever
the two wordings differ. The other id is never used again. A later merge still unifies all the kinds
that are similar, such as 2 and 4 here.

The two kinds need the same number of words and, as in a merge, the store's `--share` of their fixed
words in common. So at 70%, `link is up` and `link is down` are refused. That exits with 1, as does
an id that's unknown or already unified, or any damaged or missing segment. The same id twice exits
with 2. A refusal changes nothing.

## Which words are slots

A number is a slot from the start. A word counts as a number if it has two digits or more. It also
counts if it has one digit, and either begins with a digit or a sign, or is all from `0-9a-f`. So
`RU-01`, `-9`, `5ms` and `e7` are numbers, while `S1AP` and `eth0` aren't. Most other words are
fixed until similar lines show that they vary.

A hex word has an even number of characters, all from `0-9a-f` or all from `0-9A-F`. It's a slot
from the start if the word before or after it is a hex word, or is a slot from the start by another
rule. So dumps of one length make one kind, and so do MAC addresses, while `dB`, `added`, and `be`
in `could not be sent` stay fixed. The limit is that `dead` in `link 3 dead` becomes a slot. So if a
store has the kind `unit port <1> dead now`, from `eth0` and `eth1`, then `unit port eth10 dead now`
gets a new kind, and can be listed as new. A merge unifies the two only if they share enough.

If a placeholder such as `NA` can stand in place of a number, give it to `init` as a `--slot-word`,
and exactly that word is always a slot from the start. Otherwise rows of numbers and `NA` make a
kind for most lines, which is slow and bulky. A slot word can't be empty, or hold a separator or a
line feed.

These are always slot words too, so that a new month or day doesn't make a message new. `info` lists
only the slot words that you gave.

`Jan Feb Mar Apr May Jun Jul Aug Sep Oct Nov Dec Mon Tue Wed Thu Fri Sat Sun`

The limits are that `Sat` for a satellite becomes a slot, and that other spellings, such as `JAN`
and `January`, still need `--slot-word`.

A store that was made before any of these rules goes on without that rule, in later adds too, so
that its old lines never look new when they come again. Without the last, a new month still makes
its messages new. To get the rules, or other slot words, copy its lines into a new store:

```console
$ radiolog cat radio > lines
$ radiolog init copy
$ radiolog add copy lines
added 9 lines from line 1, with 3 new kinds
$ radiolog mark copy v2 --line 5
marked v2 before line 5
```

Give `init` the settings that `info` shows for the old store, and make each of the marks that it
lists again. The lines keep their numbers, and the kinds get new ids.

A build that lacks any of these rules can't read a store that this one has made or changed, and
calls its manifest damaged.

## Slow or bulky input

If short messages that differ in a name, such as `login ann`, each get a kind of their own, use a
lower `--share`. Every command loads all of the kinds, at a kilobyte or more of memory each, and
lines that have no wording in common take more room than their text. Millions of blank lines, or one
line of tens of megabytes, take gigabytes of memory to add.

A message with many words that vary, but aren't slots from the start, can make a kind for most of
its lines. Its store is then several times the size of its text, and every command has to load those
kinds. These adds were timed on four cores:

| Input | Text | Add | Memory | Store |
|-|-:|-:|-:|-:|
| 400,000 rows of 40 `on`/`off` flags, at even odds | 61 MB | 14 s | 1 GB | 266 MB |
| The same, with `--slot-word on --slot-word off` | 61 MB | 1.5 s | 0.3 GB | 3 MB |
| 100,000 rows of 200 flags, with one in 20 `off` | 62 MB | 48 s | 0.5 GB | 112 MB |
| 400,000 rows of 64 single hex digits | 52 MB | 16 s | 2.5 GB | 425 MB |
| The same, with `a` to `f` as six slot words | 52 MB | 2.4 s | 0.6 GB | 13 MB |
| 1,200,000 rows of 48 hex samples of an odd width (`%03x`) | 234 MB | 19 s | 2.2 GB | 1 GB |

With 40 flags and one in 20 `off`, the add takes 2 s. The time still grows faster than the number of
rows, so millions of rows of flags can take minutes. Wider rows, and flags with names such as
`fan=on`, get there sooner. Rows of numbers and a placeholder such as `NA` are bulky too.

`--slot-word` helps if the words that vary are few enough to list, as flags, placeholders and single
hex digits are. It has to be given to `init`, so an existing store has to be copied, as above. It's
little help with hex of three digits or another odd width, which would take hundreds of words or
more. Print those with an even width, or with `0x` before each.

## How it's stored

`STORE/manifest` has the kinds, the marks and a checksum for each file in `STORE/segments`. A
command takes effect when it replaces the manifest. A segment has a template for each kind in it, a
bit-packed column of values for each slot, and each line's template number. Back up and restore a
store as a whole: a change takes any segment that the manifest doesn't list for a leftover, and
removes it.

`add`, `mark`, `merge` and `unify` take turns in the order that you started them, and readers carry
on meanwhile. Those started at nearly the same instant may go either way. One that fails or is
killed neither blocks nor reorders the others. While it waits, each has an empty file
`STORE/.waiting-*`. If that's left behind, the next writer removes it.

You can rotate a store at any time, by renaming its folder or pointing a link at another. A command
that's running or waiting finishes on the store that it started with, or else exits with 1 and
changes neither. A move to another disk is really a copy, so let the writers finish first.

An add opens its FILE before it waits, and fails at once if it can't. It stores that file even if
it's then renamed or removed. **Emptying a file in place isn't covered,** as with `> radio.log` or
logrotate's `copytruncate`: a waiting add then stores only what was written since, and exits with 0.

`cat`, `search`, `kinds`, `values` and `compare` leave out each damaged or missing segment whole,
answer from all of the others, and exit with 1. Standard error names each such file, and its first
and last line numbers. The other lines keep their numbers, and kinds keep their first lines. A
segment that's wholly outside `--after` and `--before` isn't read, so damage there is ignored,
except that `compare` needs every line before its mark. A side's size doesn't include lost lines. A
damaged manifest stops every command.

On four cores, five million made-up radio lines (427 MB) took 1.7 s to add and 56 MB to store.
Counting them by kind took under 0.01 s, and a search for a value about 0.1 s. `compare` rebuilds
every line before its mark, and took 0.7 s for four million. If each of those is a message of its
own, it takes 7 s and 1.5 GB of memory.

## What's proved, and what's tested

A proof covers every input, and a test only those that it tries. In short, the rules for kinds, for
searching a segment and for counting a comparison's lines are proved. That a whole store gives the
right answers, and survives crashes, damage and other commands, is only tested.

**Proved**

Each proof is about one part of a store: its list of kinds, a single segment, or the lines that
`compare` is given. They hold for the calls that succeed. That a valid command isn't refused is only
tested.
- Two wordings are unified only if they share the required proportion of each one's fixed words.
  Through any adds, merges and unifies, a kind still fits each line that it was given, and still has
  that proportion of the line's fixed words.
- When a message comes again, it never gets a kind that's newer than the message itself, though it
  may get a different kind. No merge or `unify` makes a message's kind look newer, and `--new-after`
  leaves out every kind that appeared before the mark.
- `unify` removes the newer kind, and gives the older a slot just where either had one or they
  differ. The older keeps its id and its first line, and every other kind keeps its id, its first
  line and its wording. That the other kinds keep the lines that they have is only tested, and later
  copies of those lines may go to the unified kind.
- In one store, changing a line's spacing, or swapping a number or slot word for another, never
  changes which of its words are slots from the start. That doesn't cover a digit in a name: `eth9`
  is fixed, and `eth10` is a slot.
- A sealed segment holds each of its lines, in order and with the kind that it was given, and its
  packed columns give back their values.
- In such a segment, a search picks every line that meets all of the conditions, and no other,
  whichever templates it skips. Each of those lines is counted once, under its kind.
- `compare` counts each matching line once, under its message and on its side of the mark, however
  the lines are divided into segments. It calls a message `new` just if no line before the mark,
  matching or not, is that message, and no damage was found there. A ratio is rounded to the nearest
  hundredth, with halves going up. Putting those answers in the table, with one row for each message
  that has a matching line, is only tested.
- When a merge chooses segments to join, it takes each once, in order.
- No command opens a saved segment or accepts a manifest unless its checksum is right.

The code that joins those parts into a store is only tested:
- In a change: splitting the input into lines, numbering them, passing them on to be given kinds and
  sealed, joining segments, giving lines their new kinds in a merge or `unify`, and saving and
  removing files.
- In an answer: choosing the segments to read, leaving out damaged ones, adding up the segments'
  counts by kind, and printing. So is what `compare` is given: its lines, their sides, the sides'
  sizes and whether damage hides a line before the mark.
- In both: parsing the command line.

**Checked on every call**
- Before a segment is saved, its text is rebuilt and compared with its lines, byte for byte.
- When a manifest is read, its kinds have to be in order of age, and each has to have the required
  proportion of fixed words. A batch's line numbers have to come after every kind's first line.
- Each kind in a segment that's searched or counted has to be in the store's list of kinds.

**Only tested**
- A whole store gives back every line exactly, a search finds just the lines that match, each line
  is counted once, and an old message is never listed as new. Generated adds, merges and unifies are
  compared with a plain list of lines, and a script runs two million through the built program.
- A whole store's comparison, with its changes, order and wordings, is the same whatever the merges,
  share and segment size, and `values` counts each matching line once. Both are checked against a
  plain list of lines, with and without damage, and a script runs four million lines through them.
- Similar kinds do get unified, and copies of a message get the same kind until a merge. NOTES.md
  has the limits of both.
- Words are separated by the bytes that are listed above, and numbers, hex words, slot words, months
  and weekdays are told from fixed words as this page says. Stores that earlier builds
  saved, in src/scenarios/samples, are read and added to as they were then.
- A command happens completely or not at all, under simulated kills, power cuts and disk failures,
  and beside other commands. A reader that's stuck doesn't hold up a merge, or lose lines to it.
- A command finishes on the store that it started with, whenever that store is rotated. A waiting
  add stores the file that it was given.
- Writers take effect in the order that they started, whichever of them fail or are killed.
- A changed, truncated, missing or swapped segment is reported, and so is a changed or truncated
  manifest. An older manifest is noticed only if a segment that it lists has gone.
- Damage costs only the lines of the damaged segments, and an answer that lacks them exits with 1.
- A mark that waited goes where it was given or is refused. A mark with a bad name is refused.
- The examples on this page print what they show.

## Finding your way in the code

| To see how | Read these, in src/ |
|-|-|
| the command line is read | main.stet, filter.stet |
| a line gets its wording | pieces.stet, slots.stet, wording.stet |
| an add gives lines their kinds | ingest.stet, survey.stet, classifier.stet, trie.stet, grouping.stet |
| kinds are kept and unified | catalog.stet, merge.stet |
| lines are sealed | segment.stet, template.stet, column.stet, numbers.stet |
| a store is opened and changed | store.stet, manifest.stet, store_files.stet, turns.stet |
| a search finds its lines | scanning.stet, search.stet, probe.stet |
| the reports are made | reports.stet, comparison.stet, slot_values.stet |

A function's claims are at its top, and longer proofs are in src/proofs. A module's own tests are
beside it. The tests in src/scenarios run whole commands on a simulated machine, with a file for
each subject. The helpers that they share are there too, in commands.tests, stores.tests, harm.tests
and operations.tests. The scripts in test/ run the built program.

To check a change, run `stet prove --thorough` and then `stet test --thorough --scripts`. That
leaves out one slow script, which you can run with `PROGRAM=$PWD/tmp/radiolog slow/flags.sh`.
