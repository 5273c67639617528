# Notes

## Open questions about the spec
- **What is "the required proportion of fixed words"?** The spec gives no number and no measure.
  Here it's 70% unless the store was made with another, and it's measured against the wordiest line
  that has ever gone into either template, so that a chain of merges can't wear a template away.
- **Is a message new if it differs from an old one in a word or two?** Here it isn't once the two
  share a kind, since that kind is an old one. They share one at once if the old kind has slots
  there, or if both first came in one segment. Otherwise it's listed as new until a merge unifies
  them.
- **How does the store know of an upgrade?** Here it's told, with a named mark between two lines. It
  doesn't read timestamps, so a mark is for the whole store, and not for one radio unit.

## Rules that must always hold
1. Every line comes back exactly as I gave it, spacing and leading zeros included, in my order.
2. Two templates are unified only if they share the required proportion of fixed words.
3. A search skips a template only when none of its lines could match. It finds every line that
   matches, and no other.
4. Every line is counted once, under one kind.
5. A message that I had before an upgrade is never listed as new after it.
6. Whatever crashes, a command has happened completely or not at all, and what it reported as
   stored stays stored.
7. A damaged file is reported, and never read as other lines.

## Other rules
- A line is any bytes up to a line feed. A last line with no line feed gets one when more lines are
  added, and whenever a search prints it.
- A word is a slot from the start if it has two digits or more, or has one and either begins with a
  digit or a sign or is lower-case hex. So `-9`, `5ms` and `e7` are slots, and `S1AP`, `eth0` and
  `face` are fixed until similar lines show that they vary.
- Only lines with the same number of words share a kind, and a fixed word is shared only if it's in
  the same position. What separates the words doesn't count.
- A line that fits several kinds gets the oldest, and keeps it until a merge unifies that kind. So
  if an older kind gains a slot, later copies of a message may be counted under that one.
- Unified kinds take the oldest one's id, and the other ids are never used again. Slots are numbered
  from the left, so a merge that adds one renumbers those after it.
- A wording is compared with at most 128 others. Among very many kinds that are made of the same few
  words, two similar ones may stay apart, or be unified only by a later merge.
- A text, `--value` and `--slot` may be repeated. A second value for any other option is refused.
- A mark that exists moves only if `--line` is given.
- A command stops at a damaged segment, and may already have printed lines from before it.
