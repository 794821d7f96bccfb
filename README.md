# The Sticker Nobody Had

This is a game for the terminal, about how a question can change the memory that it asks about.
Five old collectors once glimpsed sticker number 114, which is missing from every album. A magazine
gives you sixteen questions, over four days, to find out what was on it. Then you file your
description, see the real sticker, and learn what you put into their heads yourself.

## How to play
Build the game and start it. Each case has its own sticker, and its own set of memories.

    stet build
    tmp/main             # a random case
    tmp/main --case 7    # the same case every time

A sticker has six *features*: an animal, a hat, a prop, a ride, a backdrop and a border. Each is one
of six *details*, such as a crown or a fez for the hat. The opening screen lists them all.

An *open* question names a feature. It does no harm, but the answer is thin. A *leading* question
names a detail. It gets a vivid reply, with a little extra such as a price tag on the hat, but it
can overwrite a weak memory. Some people were also wrong from the start, and after each day's four
questions they chat, which spreads what they believe.

| Type | To |
|-|-|
| `otto hat` or `Otto, what was it wearing?` | ask an open question |
| `mabel crown` or `Mabel, wasn't it a crown?` | ask a leading question |
| `dev` or `And Dev?` | put your last question to Dev, which is called the *short form* |
| `quote mabel hat` or `quote Mabel on the crown` | choose her vivid reply about the hat for the article |
| `unquote hat` | drop the quote for the hat |
| `quotes` or `quote` | list your quotes |
| `notes`, `people`, `options`, `help` | look something up, at no cost |
| `file` or `file fox fez banjo canoe moon rope` | write your description, and open the envelope |
| `quit` | leave the envelope sealed |

If your description lacks a feature, the game shows your draft and asks for what's missing at a
"Which" prompt. You can change a detail by naming another, but only until the draft has all six,
since it's then filed at once.

## A short game
This is case 7, whose opening screen says that a reader swears to a walrus. What you type is marked
with `>`, and `...` stands for the two pictures and for the last three features.

```text
[Monday: 4 questions left today]
> iris hat

You:   "What did it have on its head?"
Iris:  "A stetson. Next question."

[Monday: 3 questions left today]
> Len, was it a fox?

You:   "It was a fox, wasn't it?"
Len:   "Get away! Who told you that? A walrus! It wore a spotted bow tie. I'd
       bet the pub on it."

[Monday: 2 questions left today]
> mabel banjo

You:   "It was holding a banjo, wasn't it?"
Mabel: "A banjo, yes! Oh, you clever thing. It was held in a red mitten. I can
       smell the bubble gum!"

[Monday: 1 question left today]
> otto ride

You:   "What was it riding?"
Otto:  "A broomstick. Yes."

== Monday evening ============================================================
Len has Iris over. Len talks about the animal, and Iris the backdrop.
Dev has Mabel over. Dev talks about the backdrop, and Mabel the prop.

[Tuesday: 4 questions left today]
> quote len animal

Quoting Len on the walrus: "It wore a spotted bow tie."

[Tuesday: 4 questions left today]
> file walrus stetson banjo broomstick pyramids rope

== The envelope is opened ====================================================

...

ANIMAL    Right, it was a walrus. It wore a spotted bow tie.
        - Iris was wrong from the start, with a frog from the cover of her
          Latin primer.
        - Len's quote was real.

HAT       Right, it was a stetson. It was two sizes too big.
        - Otto was wrong from the start, with a crown from his nursery
          wallpaper.

PROP      Wrong. You said a banjo, but it was a balloon. A wasp had settled on
          it.
        - Mabel was wrong from the start, with an umbrella from her
          grandmother's cookie tin.
        ! You put the banjo in Mabel's head on Monday.
        ! Dev caught the banjo from Mabel on Monday evening. It began with
          your question to Mabel on Monday. Until then, Dev had it right.

...

== You got 5 of 6 right ======================================================
What you put into their heads: the banjo. 2 memories are now your work.
You printed what you had planted yourself: the banjo.

Your fee: description 50, real quotes 5, made-up quotes 0, cover 30. That
makes 85 pounds.

The collectors write in to say that the proof must be a fake. They remember
yours so well.
```

## Quotes and the fee
A quote is the detail and the little extra of a vivid reply that you were given, whether yes or no.
The article has at most one for each feature, so choosing another replaces it. The commands for
quotes cost no question and leave your draft alone. They work at every prompt, even after the last
question, but you must choose your quotes before the description is complete.

A quote is cut if you file a different detail for its feature, and otherwise it's printed. A printed
quote is real if the memory goes back to somebody's real glimpse, directly or through chats. Any
other is made up, even if its detail happens to be true.

| For | Pounds |
|-|-:|
| each right feature | 10 |
| each real quote | 5 |
| each made-up quote | -10 |
| a cut quote | 0 |
| the cover, which you get if a printed quote has the rumored detail, true or not | 30 |

The total is never below 0.

## Lines that are refused
A question can't be taken back, so the game refuses a line whose meaning is in doubt. That costs you
nothing.

- A question that names a detail is refused if it also has "what", "which" or "anything", as
  `Len, what was under the crown?` does. Type `len crown` if you mean to suggest it.
- A question that would suggest a border is refused if it has "behind", "by", "in", "on", "over",
  "under" or "with", but not "border", "edge" or "frame". `Len, were there stars behind it?` may
  well mean the sky. Type `len stars` if you mean the border.
- A question that only points at something unnamed, such as `Len, what was under a hat?`, gets
  "About what?" Name the feature that you're after.
- The short form is one collector's name, with no other words but "and", "ask", "please", "you",
  "what" and "about". It repeats the latest question that was really put, on any day. Since
  `What about Len?` has the word "what", it's refused after a leading question. A line with any
  other word, such as `Len, did you see it?`, has to name a feature or a detail.
- At a "Which" prompt, a line that would give details is refused if it has a question mark, "what",
  "which" or "n't", even if it begins with "file".
- A line with an unknown word is refused. "Foxes" and "isn't" are both unknown.
- `help`, `notes`, `people`, `options` and `quit` go on a line of their own, and `file` comes first.

## Limits
- The game goes by key words, so it can misread a sentence. To be sure of an open question, name a
  feature and no detail.
- Naming a detail to a collector suggests it, even in a denial such as `Len, it wasn't a crown`, and
  even as `Mabel's rope` at a "Which" prompt.
- A suggestion that's turned down earns no blame, even if it makes a collector sure of a mistake,
  which may then spread.

## What's proved, and what's only tested
The proofs are about what the game decides. Every one relies on two jobs that are only tested:
reading your line, beyond what's proved of that below, and putting the results into words, with
their names and days. So a question is "open" or "leading" here as the game read it. It isn't proved
that the game never crashes: a few assumptions, such as that every detail has a picture, are checked
as it runs.

### Reading a line
**Proved**
- A line with "what", "which" or "anything" is never put as a leading question.
- A line with "behind", "by", "in", "on", "over", "under" or "with" never suggests a border, unless
  it has a word for the border too.
- A question goes to somebody whom your line names. It's one that the line names too, or else, in
  the short form alone, your last one unchanged.
- At a "Which" prompt, a line with a question mark, "what" or "which" never gives details.

**Only tested:** how a line is split into words, that one which names a detail is never put as an
open question, the rule for "n't", and which other lines are refused.

### Questions
**Proved**
- You get at most four questions a day, for at most four days, and only a question uses one up.
- Your last question is the latest one that was really put.
- The short form prints the same as the full one, and leaves the same game, draft and quotes.
- A refused line changes nothing.

**Only tested:** that the fourth question brings on the next day, and how the draft is filled in.

### Memories
**Proved**
- Nothing that you type changes the real sticker, and each of its details starts out as somebody's
  strong memory.
- An open question changes nobody's memory, or what they'll talk about, though the evening's chats
  still follow the day's last one. It gets the detail of a strong memory, the gist of a fair one,
  and otherwise nothing.
- A leading question changes no memory but the one that it's about. The reply is what the collector
  believes afterward, and is a yes only if that's what you suggested.
- No question or chat overwrites a strong memory.

**Only tested:** which weaker memories give way and for whom, who talks about what and who is won
over, the mix of memories in a case, and the odds of the rumor.

### Blame
**Proved**
- The ending works from a true record. It holds just your questions, each with its day, and one chat
  each way for each pair that met.
- Every false memory began as somebody's own mistake, or when you suggested that very detail to
  somebody who hadn't believed it, and they agreed. If it spread, an unbroken chain of chats carried
  it, each later than the step before.
- You *confirm* a mistake just when you suggest what somebody has had wrong from the start, and they
  aren't yet sure of it. You're only blamed for one that you suggested to them on that day.
- You're never cleared once somebody's yes has changed their mind, or made them sure of a falsehood.

**Only tested:** that a blameless player is cleared, the score, the pictures, and the choice of the
last paragraph.

### Quotes
**Proved**
- You can quote any vivid reply, but only what that collector really said to you.
- Choosing or dropping a quote changes no memory and no other quote, and uses no question.
- A quote is cut just when you filed a different detail. A printed one is called real just when its
  little extra is on the real sticker.
- A made-up quote is put down to something that really happened: somebody had that detail wrong from
  the start, or you suggested it to that person on that day.
- The fee counts each printed quote once, as real or as made up, and no cut one. You get the cover
  just when a printed quote has the rumored detail.

**Only tested:** that quoting leaves the draft alone, that a made-up quote's memory began with the
person who is named, and the sums in pounds.

### Secrets
**Proved,** so long as the game's lists of what you've been told hold nothing more
- The opening gives nothing away but the case's number, the rumor and what each collector saw best.
- Until the envelope is opened, no command gives away a secret, such as whether a quote is real.
  What it prints depends only on the opening, what you've typed, the answers, the day, and who met
  and talked about which feature.

**Only tested:** that those lists hold nothing more, the notebook, sending the text to the terminal,
and that no secret gets into a prompt or into the refusal of a line that isn't understood.

## The code
Only src/main.stet reads or prints. The rest is in these modules, also in src/.

| Module | Its job |
|-|-|
| session | turns a typed line into lines to print. The proofs that compare two sessions are in session_proofs |
| commands, grammar, vocabulary | read a line |
| refusal | lists and words the reasons to refuse one |
| deal, game | make a case from its number, and hold the rules of memory |
| draft, quoting | keep the player's description and quotes |
| briefing, notebook, gossip, voices | word what the player is told. The first three are handed no secret |
| fee, envelope | judge the quotes, work out the fee and word the ending |

`stet prove` checks the proofs, and `stet test --scripts` runs the tests. These are the main ones.
- cases.tests has worked examples, and readme.tests plays the game that's shown above.
- commands.tests builds sentences whose meaning is known. Each must be read as it was meant or be
  refused, and the plain ones must be understood.
- model.tests and draft.tests check drawn games and descriptions against plain models of the rules.
- session.tests plays drawn games in the short form and in full, side by side.
- secrets.tests plays each drawn case beside a twin that has other secrets but gives the same
  answers. They must print the same text until the envelope is opened.
- In balance.tests, scripted players check that careful leading beats asking only open questions,
  which beats believing every "yes".
