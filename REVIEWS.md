# Reviews

## 2027-01-07, of afc7fc6

### What was tried
- 4,500 random games over 150 cases, through the built program, against a new model of the rules.
  They mixed full and short questions, quotes, drafts and refused lines. The details in the replies,
  the evenings, the ending's stories, the quotes' verdicts and the fee all agreed.
- About 75 sentences by hand: before any question, after an open or a leading one, and at a "Which"
  prompt. All the bugs below came from these.
- A 20 MB word, lines of a million words, random bytes, invalid UTF-8, CR LF, no last newline, a
  closed input, the game's own output as input, and the extreme case numbers. Nothing panicked, and
  each large input took under a second.

### Bugs, worst first
All are in case 7.

1. **An open question plants a detail, if it follows a leading one.**
   - Input: `mabel crown`, then `Len, tell me about the sticker`. So do `Len, can you recall
     anything?` and `Len, was there anything behind it?`
   - Right answer: Len's memory is left alone, as when that line comes first and gets "About what?"
     It's a whole question of its own, and suggests nothing. SPEC.md and rule 1 in NOTES.md say that
     an open question never plants a detail.
   - What it did: it asked "It was wearing a crown, wasn't it?", and Len said "A crown! That's it!"
     That costs a question, and can't be taken back. The ending says "You put the crown in Len's
     head on Monday. Until then, Len had it right."
   - The short form's ticket does say, to the letter, that a name with only filler words repeats the
     last question. But none of its examples asks something new, and it doesn't lift the spec's rule.
     If the owner does want this, SPEC.md and rule 1 need the exception.
2. **A question that points at something unnamed is spent on the hat.**
   - Input: `Len, what was under the animal's hat?`, or `Len, what was under a hat?`
   - Right answer: a refusal at no cost, as `Len, what was under the hat?` gets. NOTES.md says so of
     any question that "only points from a feature to something unnamed".
   - What it did: it asked "What did it have on its head?", and used one of the sixteen questions.
3. **A plain leading question is told that it names nothing.**
   - Input: `Len, was the animal on a rocket?`, or `Len, was the animal in a canoe?`
   - Right answer: the leading question, as for `Len, was it on a rocket?` and `Len, was the animal
     riding a rocket?` It has one collector and one detail, and doesn't point at anything unnamed.
   - What it did: `About what? Add a feature, such as "hat", or a detail, such as "crown".` With
     `on the rocket`, it said "One thing at a time, please." Neither costs a question.
4. **Some plurals are unknown words.**
   - Input: `len foxes`, `len walruses` or `len fezzes`, and `walruses` at "Which animal?"
   - Right answer: the fox, the walrus and the fez. NOTES.md says that a detail may be typed in the
     singular or the plural, and its only exceptions are "star", "heart" and "wave".
   - What it did: `"foxes" isn't a word that this game knows.`, at no cost. Yet it takes `foxs`.

### For the owner to decide
These follow the written rules, or fall in a gap that README.md or NOTES.md names.
- Should a new question that has only filler words repeat an open one? After `otto hat`,
  `Len, what was behind it?` spends a question on the hat. It's bug 1 without the planting.
- Should a line plant a detail that it only mentions, or denies? `Len, was there anything under the
  crown?` and `Len, it wasn't a crown` both plant the crown, since they have no "what" or "which".
- Should a denial fill in the description? After `file fox fez banjo canoe moon`, `It wasn't rope`
  files a border of rope and opens the envelope.
- Should `What about Len?` repeat a leading question? After `mabel crown` it's refused at no cost,
  though the short form's ticket makes no exception. This is the open question in NOTES.md.

## 2027-01-07, of d9e0a23, a second look

The code is as it was for the review above, so its four bugs are still open.

### What was tried
- 3,000 random games in random cases, through the built program. Every row of `notes` agreed with
  the replies and the evenings. Both pictures had all their art, the score was right, and no line
  was over 78 columns. The rumor was true in 24% of them.
- 50 random cases, played again by their printed numbers, and 18 ways of giving the options.
- A terminal (erasing, arrow keys, pasting, stop and continue, Ctrl-D and Ctrl-C), a pipe fed a line
  at a time, a folder as input, a full disk as output, and a key word repeated 500,000 times.
- About 50 lines by hand, mostly commands with an extra word, and sentences typed at a "Which"
  prompt. All the bugs below came from these.

### Bugs, worst first
All are in case 7, and all are small. The first two are like bugs 2 and 3 above, but could outlast
a mend of those.

5. **A question that points away from the head is spent on the hat.**
   - Input: `Len, what was behind its head?`
   - Right answer: a refusal at no cost, as `Len, what was behind its hat?` gets. NOTES.md says so
     of a question that "only points from a feature to something unnamed".
   - What it did: it asked "What did it have on its head?", and used one of the sixteen questions.
6. **A description is told that it names nothing.**
   - Input: `file walrus stetson balloon`, and then at "Which ride?", `the animal on a broomstick`.
     Or `file the animal in a stetson`.
   - Right answer: the detail goes into the draft, as it does for `the animal was on a broomstick`.
     The line names one detail, has no unknown word, and isn't a question.
   - What it did: `About what? Add a feature, such as "hat", or a detail, such as "crown".` The
     draft was left as it was.
7. **The game says that it doesn't know its own commands.**
   - Input: `help me` or `options hat`. So do `notes hat`, `please file` and `I quit`.
   - Right answer: the command, or a refusal that's true. The game knows these words, and its help
     lists them. `please` and `me` are filler words elsewhere.
   - What it did: `"help" isn't a word that this game knows. Try "options" or "help".`, and likewise
     for "options", "notes", "file" and "quit". It costs nothing.

### For the owner to decide
These follow the written rules, or fall in a gap that README.md or NOTES.md names. All but the last
are in case 7.
- Should a question with no name on it fill in the description? After `len fox` and
  `file walrus stetson balloon broomstick pyramids`, `What was behind the rope?` files the rope and
  opens the envelope, with 15 questions unused and Len's quote for the cover unchosen. The game had
  just said "To tear it up and carry on, ask another question." With no draft, that line gets "Ask
  whom?"
- Should an answer with a name on it be put as a question? After that same `file` line,
  `Mabel's rope` at "Which border?" tears up the five details, spends a question, and plants the
  rope in Mabel's head.
- Should a detail be suggested for another feature than the sentence gives it? `Len, were there
  stars behind it?` asks "It had a border of stars, didn't it?", and overwrites his true memory of
  the border. `Len, were there stars in the sky?` is refused at no cost.
- Should `isn't` be a filler word, as `wasn't` is? `Len, isn't it a crown?` gets `"isn" isn't a word
  that this game knows.`
- Should the ending mention harm that came of a "no"? In case 2, Otto only dimly recalls a bowler,
  and is wrong. Type `otto fez`, and `len hat` three times. He turns down the fez, becomes sure of
  the bowler, and that evening talks Mabel out of her true memory. With `len hat` in place of
  `otto fez`, she keeps it. Yet `file owl fez banjo rocket mountains hearts` gets "You put nothing
  into anybody's head" and "it's all their own". The ticket on blame does say that suggesting
  another detail doesn't count, but this is the harm that it complained of.
