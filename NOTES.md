# Notes

## Open questions about the spec
- **What is "the required proportion of fixed words"?** The spec gives no number and no measure.
  Here it's 70% unless the store was made with another, and it's measured against the wordiest line
  that has ever gone into either template, so that a chain of merges can't wear a template away.
- **Is a message new if it differs from an old one in a word or two?** Here it's listed as new until
  a merge unifies the two, and then it isn't, since the kind they share is an old one.

## Rules that must always hold
1. Every line comes back exactly as I gave it, spacing and leading zeros included, in my order.
2. Two templates are unified only if they share the required proportion of fixed words.
3. A search skips a template only when none of its lines could match. It finds every line that
   matches, and no other.
4. Every line is counted once, under one kind.
5. A message that I had before an upgrade is never listed as new after it.
6. Whatever crashes, a command has happened completely or not at all, and what it reported as
   stored stays stored.
7. A damaged file is reported, and never read as other lines.
