# Notes

## Rules that must always hold
1. An open question never plants a detail. It changes nothing in anybody's head.
2. Every false memory traces to one of the player's questions or to somebody's original mistake,
   through the conversations that carried it. The question comes first, and then each conversation
   in turn.
3. The real sticker is fixed before the first interview, and never changes.
4. Only a weak memory can be overwritten.
5. Every case is fair: for each part of the sticker, somebody remembers the truth strongly.
6. Until the envelope is opened, nothing that's printed gives away more than the player was told:
   the rumor, what each collector saw best, their answers, and who met and talked about which
   feature. So nothing gives away whether a quote is real.
7. The player is only blamed for a detail that they really suggested, to that person, on the day
   that the ending gives. They're only cleared if they planted nothing and confirmed no mistake.
8. The player can only quote what that collector really said to them, and quoting changes nobody's
   memory.
9. A printed quote is called real just when its little extra is on the real sticker.
10. A line with "what", "which" or "anything" in it is never put as a leading question.
11. Only the short form can plant a detail that its line doesn't name. It repeats the last question
    that was really put, and does just what that question would have done if typed in full.
12. A refused line changes no memory, draft, quote or count of questions.

## Other rules that a player would notice

### Memories
- The editor's rumor is true in about one case in four.
- Each collector starts out sure of two features. The introduction names one, and it may be a
  mistake. Of the other four memories, two yield a gist to an open question, and two yield nothing.
- Mabel and Len give up any memory that isn't strong. Dev and Otto keep one that yields a gist.
  Iris gives up only her faintest.
- After a leading question or a chat about a feature, the listener's memory of it is strong, whether
  it changed or not. So a planted detail can't be taken back, and an open question will repeat it.
- Two pairs meet on each of the first three evenings. Each person brings up the feature that they
  were last led on or won over about, or else the one that they saw best.
- A memory from a real glimpse has the real little extra. A planted or mistaken memory has one that
  its first owner made up, and it travels with the memory.

### Reading a line
- A line with an unknown word is refused. So is a question with two collectors or two topics. One
  with no topic that isn't the short form gets "About what?", even after the sixteenth question.
- A detail may be typed with an "s" added. One that's plural may be typed in the singular, except
  that "star", "heart" and "wave" are unknown words, since an open question could mean something
  else by them.
- "Notebook", "who", "list" and "exit" stand for `notes`, `people`, `options` and `quit`, but only
  alone. If a sentence's first unknown word is "help", "notes", "people", "options", "file" or
  "quit", the player is told to type it on a line of its own.
- A line that points from a feature to something unnamed gets "About what?" Pointing from "the hat"
  or "its hat" always does, unless an unknown word comes first. Pointing from "a hat", "the animal's
  hat", plain "hat" or "its head" does only if the line has no detail and no unknown word, so "an
  umbrella over its head" is understood. "On its head" is the hat.
- "The animal" is read as "it", and not as a topic, in "what was the animal holding?", "what did the
  animal have?" and "what hat was on the animal?" It's also read that way before a word of place if
  a detail comes later, as in "was the animal on a rocket?", unless it follows "about".
- The short form may have its name twice, and may go to the collector who was just asked. Before the
  first question it gets "About what?", and after the sixteenth "There's no time to ask anybody."
- A leading question is refused for "what", "which" or "anything" before it's refused for a doubtful
  border. Any other reason to refuse it, such as that no time is left, comes before both.

### The description
- Asking a question discards the draft, but not the quotes.
- A draft that isn't empty is shown in the features' order. A line at a "Which" prompt that gives
  details, but none for the feature asked about, is first told so. That includes a line that begins
  with "file", and one that repeats what the draft already has.
- At a "Which" prompt, a question or a denial gets "To ask, name a collector" only if it would have
  given details. So `file?` is just `file`, and `fox or cat?` gets "One thing at a time".

### Quotes
- A line that chooses or drops a quote begins with "quote" or "unquote". The rest may come in any
  order, and has to name just one feature, with one collector for "quote" and none for "unquote".
  Every word for a feature or a detail counts, so "on the hat" is the hat, "crown or fez" is the hat
  too, and "the animal's hat" is two features.
- Any other line with "quote", "quotes" or "unquote" in it, apart from the two that list the quotes,
  gets `Try "quote mabel hat" or "unquote hat".`, even if it begins with "file" or has an unknown
  word.
- In the notes, and at a "Which" prompt, a feature's notes end with its "Quoting" line.

### The ending
- A suggestion is planted if it replaced a different memory. If it's true, the ending says that it
  happens to be true. Suggesting what somebody already believes plants nothing, even if it's wrong.
- A mistake that the player confirmed is told just after that collector's "wrong from the start"
  line. The summing up lists each such detail once, by feature and then by collector, after any that
  were planted. It isn't counted as the player's work, and a memory or a quote that comes from it
  began as that collector's mistake.
- A quoted feature's section ends by saying that the quote was cut, real or made up. For a made-up
  one, it names the memory's first owner, and the day if a question planted it.
- The fee is given with all four parts, just before the last paragraph.
- The last paragraph treats a confirmed mistake as something that was planted and not printed,
  unless the player did print something that they planted. If a made-up quote is printed, it's
  chosen as if at most five features were right.
- The end of the input counts as quitting.
