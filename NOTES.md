# Notes

## Open questions about the spec
- Should `Len, tell me about the animal on the rocket` suggest the rocket? Reading "it" for "the
  animal" would make it do so. But it's an open question about the animal, so rule 1 is kept: after
  "about", the animal is still a topic, and the line gets "One thing at a time, please."

## Rules that must always hold
1. An open question never plants a detail. It changes nothing in anybody's head.
2. Every false memory traces to one of my questions or to somebody's original mistake, through the
   conversations that carried it. The question comes first, and then each conversation in turn.
3. The real sticker is fixed before the first interview, and never changes.
4. I'm only blamed for a detail that I really suggested, to that person, on the day that the ending
   gives.
5. Only a weak memory can be overwritten.
6. Every case is fair: for each part of the sticker, somebody remembers the truth strongly.
7. Until the envelope is opened, nothing that's printed gives away more than I was told: the rumor,
   what each collector saw best, their answers, and who met and talked about which feature.
8. The ending says that I put nothing into anybody's head only if I planted nothing and confirmed no
   mistake.
9. A line with "what", "which" or "anything" in it is never put as a leading question.
10. I can only quote what that collector really said to me, and quoting changes nobody's memory.
11. A printed quote is called real just when its little extra is on the real sticker.
12. Until the envelope is opened, nothing about a quote gives away whether it's real.
13. A question that's put by the short form does just what it would have done if I had typed it in
    full.
14. Only a question that's really put changes which one is my last.
15. A line that names no detail never plants one, unless it's the short form.
16. A refused line changes no memory, draft, quote or count of questions.

## Other rules that a player would notice
- The editor's rumor is true in about one case in four.
- Each collector starts out sure of two features. The introduction names one, and it may be a
  mistake. Of the other four memories, two yield a gist to an open question, and two yield nothing.
- Mabel and Len give up any memory that isn't strong. Dev and Otto keep one that yields a gist.
  Iris gives up only her faintest.
- After a leading question or a chat about a feature, the listener's memory of it is strong, whether
  it changed or not. So a planted detail can't be taken back.
- An open question may repeat a detail that was planted earlier. It reports what the collector now
  believes.
- A true suggestion that replaced a different memory counts as planted. The ending says that it
  happens to be true.
- Suggesting what somebody already believes plants nothing, even if they're wrong.
- The player confirms a mistake by suggesting the very detail that a collector has had wrong from
  the start, while that memory isn't yet strong. The ending says so just after that collector's
  "wrong from the start" line. The summing up lists each such detail once, by feature and then by
  collector, after any that were planted.
- A confirmed mistake isn't planted. It's not counted as the player's work, and whoever catches it
  has caught that collector's mistake. But the last paragraph is chosen as if something had been
  planted and not printed, unless the player did print something that they planted.
- Two pairs meet on each of the first three evenings. Each person brings up the feature that they
  were last led on or won over about, or else the one that they saw best. The player hears the
  topics, but not the details.
- A vivid reply has a little extra. A memory from a real glimpse has the real one. A planted or
  mistaken memory has one that its first owner made up, and it travels with the memory.
- A line with an unknown word is refused, and costs no question. So is a question with two
  collectors or two topics, or one that only points from a feature to something unnamed, as "what
  was under the hat?" does. In "what was the animal holding?", the animal isn't a second topic.
- If the first unknown word is "help", "notes", "people", "options", "file" or "quit", the player is
  told to type it on a line of its own. "Notebook", "who", "list" and "exit" work alone, but in a
  sentence they're unknown words.
- A line that names no detail points just as well from "a hat", "the animal's hat", plain "hat" or
  "its head", except that "on its head" is the hat. One that names a detail, such as "an umbrella
  over its head", isn't refused for those, though it is for "the hat" or "its hat".
- "The animal" and a word of place are read as "it" if a detail comes later, as in "was the animal
  on a rocket?", unless they follow "about".
- The short form is a line with one collector's name, even twice, and no other words but "and",
  "ask", "please", "you", "what" and "about". It puts the last question, from any day, to that
  collector, who may be the one just asked. Before the first question it gets "About what?", and
  after the sixteenth "There's no time to ask anybody." Neither touches the draft.
- Any other line of known words, with one name and no topic, gets "About what?", even after the
  sixteenth question. So does "Len, what did the animal have?", where the animal isn't a topic.
- A line may be refused for having "what", "which" or "anything", or for a border that may be meant
  as something else, in that order. If there's another reason to refuse it, such as that no time is
  left, the player is given that one.
- A detail may be typed with an "s" added, but not "es". One that's plural may be typed in the
  singular, except that "star", "heart" and "wave" are unknown words. An open question could mean
  something else by them.
- A description needs all six features, and is filed as soon as it has them. Until then, naming
  another detail for a feature replaces the earlier one, and asking a question discards the draft.
- A draft that isn't empty is shown just above every "Which" prompt, in the features' order. A line
  typed there that gives details, but none for the feature asked about, is first told so. That
  includes a line that begins with "file", and one that repeats what the draft already has.
- At a "Which" prompt, a question or a denial gets "To ask, name a collector" only if it would have
  given details. So `file?` is just `file`, and `fox or cat?` gets "One thing at a time". At any
  other prompt, `file rope?` is `file rope`.
- A line that chooses or drops a quote begins with "quote" or "unquote". The rest may come in any
  order, and has to name just one feature, with one collector for "quote" and none for "unquote".
  Every word for a feature or a detail counts, so "on the hat" is the hat, "crown or fez" is the hat
  too, and "the animal's hat" is two features.
- The list of quotes is asked for by "quotes" or "quote" with no other word. Any other line that has
  one of the three words gets `Try "quote mabel hat" or "unquote hat".`, even if it begins with
  "file" or has an unknown word.
- Choosing, dropping and listing quotes leave the draft alone, and quotes outlast a torn-up draft.
  In the notes, and at a "Which" prompt, a feature's notes end with its "Quoting" line.
- In the ending, a quoted feature's section ends by saying that the quote was cut, real or made up.
  For a made-up one, it names the memory's first owner, and the day if a question planted it. A
  mistake that the player confirmed still began as a mistake.
- Every opened envelope gives the fee, with all four parts, as a paragraph just before the last.
- If a made-up quote is printed, the last paragraph is chosen as if at most five features were
  right. The score and the rest of the summing up take no notice of quotes.
- Quitting, or the end of the input, ends the game without showing the sticker.
