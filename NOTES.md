# Notes

## Open questions about the spec
None.

## Rules that must always hold
1. Every line comes back exactly as I gave it, spacing and leading zeros included, in my order.
   `add`, `mark`, `merge` and `unify` take effect in the order that I started them.
2. Two templates are unified only if they share the required proportion of fixed words, whether by
   an add, a merge or `unify`.
3. A search skips a template only when none of its lines could match. In an intact store it finds
   every line that matches, and no other.
4. Every line is counted once, under one kind. In `compare` and `values`, every matching line is
   counted once, in one row, and in `compare` on its own side of the mark.
5. A message that I had before an upgrade is never listed as new after it. So a store keeps the rule
   for slots that it was made with.
6. Whatever crashes, a command has happened completely or not at all, and what it reported as
   stored stays stored, even if I move the store or rename the log meanwhile.
7. A damaged file that an answer needs is reported, and never read as other lines. A damaged segment
   costs me only its own lines, and an answer that lacks them never exits with 0.
8. No merge, `unify`, share or segment size changes a comparison of an intact store, unless I give
   `--kind` or `--new-after`.
9. A kind that I didn't name to `unify` keeps its id, its wording and its lines.

## Other rules

### Lines and slot words
- A line is any bytes up to a line feed. A last line with no line feed gets one when more lines are
  added, and whenever a search prints it.
- A slot word may begin with a dash, as in `--slot-word --`.

### Kinds
- Only lines with the same number of words share a kind, and a fixed word is shared only if it's in
  the same position.
- The share is measured against the wordiest line that has ever gone into either kind, so a chain of
  merges can't wear one away.
- A reworded message may share an old kind, and `--new-after` then doesn't list it. That happens at
  once if the old kind has slots where they differ, or if both first came in one segment. Otherwise
  it waits for a merge, even if the line only has a number where the kind has a fixed word.
- A line or a kind that could join several kinds joins the oldest, and not the most similar. So if a
  merge or `unify` gives an older kind a slot, later copies of a message may go to it. Earlier ones
  stay where they are, even in a kind that `unify` wasn't given.
- An add, like a merge, compares a new wording with at most 128 others. If more kinds than that have
  its words, two similar ones may stay apart until `unify` is given them.
- A merge, like `unify`, keeps the oldest kind's id, and the other ids are never used again. Slots
  are numbered from the left, so adding one renumbers those after it.

### Marks
- A mark is for the whole store, and not for one radio unit. Timestamps aren't read.
- A mark that exists moves only if `--line` is given.
- An older store may have a mark whose name `mark` refuses. It can be used but not moved, and `info`
  prints it as it is.

### The command line
- An id that isn't a whole number from 1 up is a wrong command line.
- A text, `--value`, `--slot` and `--slot-word` may be repeated. A second value for any other option
  is refused.

### Reports
- `--after` and `--before` keep no lines if their marks are at one line or in the wrong order. That
  isn't an error, except in `compare`, and every segment is then outside the limits.
- `search --stats` counts the templates of only the segments that it read.
- In a comparison with damage, `again`, `gone` and the ratios go by the lines that are left.
- A listed wording shows tabs and carriage returns as spaces. Two messages or values that differ
  only in bytes that a table can't show get a row each, and the rows look alike.

### Files and waiting
- A change fails with exit 1 while a listed segment is missing or has the wrong size, or if the
  segments are moved out of the store's folder, as by `mv s/* old`. Other damage shows only when the
  segment is read. Unifying any kinds reads every segment, and `info` reads none.
- A segment that can't be read for any reason, such as its permissions, is left out as a damaged one
  is. That makes the exit code 1 even if none of its lines would have matched.
- No symbolic link inside a store is followed.
- An add reads its file up to the size that it has when the add's turn comes, so it includes lines
  that were written while it waited.
- A writer that's suspended, as by Ctrl-Z, keeps its place, and holds up those that started later.
- An earlier build's writer takes turns with this one's, but in any order. So may another user's, if
  its umask keeps me from reading its files.
