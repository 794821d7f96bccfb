# Reviews

## 2027-01-07, of afc7fc6

### What was tried
- 4,500 random games over 150 cases, through the built program, against a new model of the rules.
  They mixed full and short questions, quotes, drafts and refused lines. The details in the replies,
  the evenings, the ending's stories, the quotes' verdicts and the fee all agreed.
- About 75 sentences by hand: before any question, after an open or a leading one, and at a "Which"
  prompt. All the bugs below came from these.
- A 20 MB word, lines of a million words, random bytes, invalid UTF-8, CR LF, no last newline, a
  closed input, the game's own output as input, and the extreme case numbers. Nothing panicked, and
  each large input took under a second.

### Bugs, worst first
All are in case 7.

1. **An open question plants a detail, if it follows a leading one.**
   - Input: `mabel crown`, then `Len, tell me about the sticker`. So do `Len, can you recall
     anything?` and `Len, was there anything behind it?`
   - Right answer: Len's memory is left alone, as when that line comes first and gets "About what?"
     It's a whole question of its own, and suggests nothing. SPEC.md and rule 1 in NOTES.md say that
     an open question never plants a detail.
   - What it did: it asked "It was wearing a crown, wasn't it?", and Len said "A crown! That's it!"
     That costs a question, and can't be taken back. The ending says "You put the crown in Len's
     head on Monday. Until then, Len had it right."
   - The short form's ticket does say, to the letter, that a name with only filler words repeats the
     last question. But none of its examples asks something new, and it doesn't lift the spec's rule.
     If the owner does want this, SPEC.md and rule 1 need the exception.
2. **A question that points at something unnamed is spent on the hat.**
   - Input: `Len, what was under the animal's hat?`, or `Len, what was under a hat?`
   - Right answer: a refusal at no cost, as `Len, what was under the hat?` gets. NOTES.md says so of
     any question that "only points from a feature to something unnamed".
   - What it did: it asked "What did it have on its head?", and used one of the sixteen questions.
3. **A plain leading question is told that it names nothing.**
   - Input: `Len, was the animal on a rocket?`, or `Len, was the animal in a canoe?`
   - Right answer: the leading question, as for `Len, was it on a rocket?` and `Len, was the animal
     riding a rocket?` It has one collector and one detail, and doesn't point at anything unnamed.
   - What it did: `About what? Add a feature, such as "hat", or a detail, such as "crown".` With
     `on the rocket`, it said "One thing at a time, please." Neither costs a question.
4. **Some plurals are unknown words.**
   - Input: `len foxes`, `len walruses` or `len fezzes`, and `walruses` at "Which animal?"
   - Right answer: the fox, the walrus and the fez. NOTES.md says that a detail may be typed in the
     singular or the plural, and its only exceptions are "star", "heart" and "wave".
   - What it did: `"foxes" isn't a word that this game knows.`, at no cost. Yet it takes `foxs`.

### For the owner to decide
These follow the written rules, or fall in a gap that README.md or NOTES.md names.
- Should a new question that has only filler words repeat an open one? After `otto hat`,
  `Len, what was behind it?` spends a question on the hat. It's bug 1 without the planting.
- Should a line plant a detail that it only mentions, or denies? `Len, was there anything under the
  crown?` and `Len, it wasn't a crown` both plant the crown, since they have no "what" or "which".
- Should a denial fill in the description? After `file fox fez banjo canoe moon`, `It wasn't rope`
  files a border of rope and opens the envelope.
- Should `What about Len?` repeat a leading question? After `mabel crown` it's refused at no cost,
  though the short form's ticket makes no exception. This is the open question in NOTES.md.
