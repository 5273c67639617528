# Notes

## Open questions about the spec
None.

## Rules that must always hold
1. Every line comes back exactly as I gave it, spacing and leading zeros included, in my order.
   `add`, `mark`, `merge` and `unify` take effect in the order that I started them.
2. Two templates are unified only if they share the required proportion of fixed words, whether by
   an add, a merge or `unify`.
3. A search skips a template only when none of its lines could match. In an intact store it finds
   every line that matches, and no other.
4. Every line is counted once, under one kind. In `compare` and `values`, every matching line is
   counted once, in one row, and in `compare` on its own side of the mark.
5. A message that I had before an upgrade is never listed as new after it. So a store keeps the rule
   for slots that it was made with.
6. Whatever crashes, a command has happened completely or not at all, and what it reported as
   stored stays stored, even if I move the store or rename the log meanwhile.
7. A damaged file is reported, and never read as other lines. But a segment wholly outside `--after`
   and `--before` is ignored, unless it has a line before the mark of a `compare`.
8. Damage costs me only the lines of the damaged segments, and an answer that lacks them never exits
   with 0.
9. No merge, `unify`, share or segment size changes a comparison of an intact store, unless I give
   `--kind` or `--new-after`.
10. A kind that I didn't name to `unify` keeps its id, its wording and its lines.

## Other rules
- A line is any bytes up to a line feed. A last line with no line feed gets one when more lines are
  added, and whenever a search prints it.
- A word is a slot from the start if it has two digits or more, or has one and either begins with a
  digit or a sign or is lower-case hex. So `-9`, `5ms` and `e7` are slots, and `S1AP`, `eth0` and
  a lone `face` are fixed until similar lines show that they vary. README.md has the rules for hex
  words, slot words, months and weekdays.
- A slot word is matched byte for byte, so `NA` isn't `na`. It may begin with a dash, as in
  `--slot-word --`. A store's slot words can't be changed.
- A month or a weekday, like any slot word, makes a hex word beside it a slot: `be` in `May be`.
- Only lines with the same number of words share a kind, and a fixed word is shared only if it's in
  the same position. What separates the words doesn't count.
- The required proportion is 70% unless the store was made with another. It's measured against the
  wordiest line that has ever gone into either template, so a chain of merges can't wear one away.
- A reworded message may share an old kind, and then isn't new. It does so at once if the old kind
  has slots where they differ, or if both first came in one segment, and otherwise at a merge.
- A line never joins a known kind at once if it has a slot from the start where that kind has a
  fixed word. So a name that becomes a number, beside a hex word, can make a new kind. README.md has
  an example.
- A mark is for the whole store, and not for one radio unit. Timestamps aren't read.
- A merge or `unify` unifies whole kinds, and never gives a line its kind afresh. If that gives an
  older kind a slot, later copies of a message may go to it while earlier ones stay where they are,
  even in a kind that `unify` wasn't given.
- A wording is compared with at most 128 others. If more kinds than that have its words, two similar
  ones may stay apart until `unify` is given them.
- An id that isn't a whole number from 1 up is a wrong command line in `unify`, as in `--kind`.
- A line or a kind that could join several kinds joins the oldest, and not the most similar.
- Unified kinds take the oldest one's id, and the other ids are never used again. Slots are numbered
  from the left, so a merge or `unify` that adds one renumbers those after it.
- A text, `--value`, `--slot` and `--slot-word` may be repeated. A second value for any other option
  is refused.
- A command stays with the folder that STORE led to when it started. If the segments are moved out
  of that folder, as by `mv s/* old`, or removed, a change fails with exit 1.
- STORE may be a symbolic link, but no link inside a store is followed.
- An add reads its file up to the size that it has when the add's turn comes, so it includes lines
  that were written while it waited.
- A writer that's suspended, as by Ctrl-Z, keeps its place, and holds up those that started later.
- An earlier build's writer still takes turns with this one's, but in any order. So may another
  user's, if its umask keeps me from reading its files.
- A mark that exists moves only if `--line` is given.
- A saved mark whose name is empty or has a control character still works with `--new-after`, and
  `info` prints it as it is. `mark` refuses that name, so it can't be moved.
- `add`, `mark`, `merge` and `unify` are refused while a listed segment is missing or has the wrong
  size. Other damage shows only when the segment is read, and `info` doesn't look at segments.
  Unifying kinds reads every segment, even one that has neither of them.
- A segment that can't be read for any reason, such as its permissions, is left out as a damaged one
  is. That makes the exit code 1 even if none of its lines would have matched.
- A listed wording shows tabs and carriage returns as spaces.
- `--after` and `--before` keep no lines if their marks are at one line or in the wrong order. That
  isn't an error, except in `compare`, and every segment is then outside the limits.
- `search --stats` counts the templates of only the segments that it read.
- In `compare`, a line outside `--after` and `--before` doesn't match. So a message that only came
  before `--after`, and is back after the mark, is `again`.
- Only `new` becomes `?`. With damage, `again`, `gone` and the ratios go by the lines that are left.
- A ratio below 0.005 is shown as `x0.00`.
- Two messages or values that differ only in bytes that a table can't show get a row each, and the
  rows look alike.
