# Notes

## Open questions about the spec
- May an open question bring back a detail that was planted earlier? We say yes. It reports what
  the collector now believes, and changes nothing.
- Is a suggestion that happens to be true "planted"? We say yes, if it replaced a different memory.
  The reveal owns up to it as a lucky guess.

## Rules that must always hold
1. An open question never plants a detail. It changes nothing in anybody's head.
2. Every false memory traces to one of my questions or to somebody's original mistake, through the
   conversations that carried it.
3. The real sticker is fixed before the first interview, and never changes.
4. I'm only blamed for a detail that I really suggested, to that person.
5. Only a weak memory can be overwritten.
6. Every case is fair: for each part of the sticker, somebody remembers the truth strongly.
