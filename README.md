# The Sticker Nobody Had

A game for the terminal. Five old collectors once glimpsed sticker number 114, and you have sixteen
questions, over four days, to find out what was on it. Open questions get thin answers. Leading
ones get vivid answers, and can overwrite a weak memory, which then spreads when the collectors
chat. You file your description, see the real sticker, and learn what you put into their heads.
The magazine pays for what you got right, and for quotes.

    stet build
    tmp/main             # a random case
    tmp/main --case 7    # the same case every time

| Type | To |
|-|-|
| `otto hat` or `Otto, what was it wearing?` | ask an open question |
| `mabel crown` or `Mabel, wasn't it a crown?` | ask a leading question |
| `dev` or `And Dev?` | put your last question to Dev |
| `quote mabel hat` or `quote Mabel on the crown` | choose her vivid reply about the hat for the article |
| `unquote hat` | drop the quote for the hat |
| `quotes` or `quote` | list your quotes |
| `notes`, `people`, `options`, `help` | look something up, at no cost |
| `file` or `file fox fez banjo canoe moon rope` | write your description, and open the envelope |
| `quit` | leave it sealed |

A question that names a detail is a leading one, but in two cases it's refused at no cost. You can
then type `len crown` or `len stars` to suggest the detail.
- It also has the word "what", "which" or "anything", as `Len, what was under the crown?` does.
- It would suggest a border, and has "behind", "by", "in", "on", "over", "under" or "with", but not
  "border", "edge" or "frame". `Len, were there stars behind it?` may well mean the sky.

The short form is one collector's name, with no other words but "and", "ask", "please", "you",
"what" and "about". It puts your last question to that collector, just as if you had typed it in
full. That's the latest one that was really put, on any day. `What about Len?` repeats an open
question too, but since it has the word "what", it's refused after a leading one. A line with any
other word, such as `Len, did you see it?`, has to name a feature or a detail.

Until your description has all six features, each prompt shows it so far, and you can change a
detail by naming another. It's filed as soon as it has all six. So at a "Which" prompt, a line that
would give details is refused if it has a question mark, "what", "which" or "n't", even if it begins
with "file".

Here is `mabel crown` in case 7. Until you asked, she had never thought of a crown.

    You:   "It was wearing a crown, wasn't it?"
    Mabel: "A crown, yes! Oh, you clever thing. It had a price tag hanging off it.
           I can smell the bubble gum!"

## Limits
- Naming a detail to a collector suggests it, even in a denial such as `Len, it wasn't a crown`, and
  even as `Mabel's rope` at a "Which" prompt.
- A question that only points at something unnamed, such as `Len, what was under a hat?`, gets
  "About what?" Name the feature that you're after.
- "Foxes" and "isn't" are unknown words. A line that has one is refused at no cost.
- `help`, `notes`, `people`, `options` and `quit` go on a line of their own, and `file` comes first.
- A suggestion that's turned down earns no blame, even if it makes a collector sure of a mistake,
  which may then spread.

## Quotes and the fee
A quote is the detail and the little extra of a vivid reply that you were given, whether yes or no.
The article has at most one for each feature, so choosing another replaces it. The commands cost no
question, and work at every prompt, even after the last question. But you must choose your quotes
before the description is complete.

    Quoting Mabel on the crown: "It had a price tag hanging off it."

A quote is cut if you file a different detail for its feature, and otherwise it's printed. A printed
quote is real if the memory goes back to somebody's real glimpse, directly or through chats. Any
other is made up, even if its detail happens to be true.

| For | Pounds |
|-|-:|
| each right feature | 10 |
| each real quote | 5 |
| each made-up quote | -10 |
| a cut quote | 0 |
| the cover, which you get if a printed quote has the rumored detail, true or not | 30 |

The total is never below 0.

## What's proved
Two jobs are only tested, and every rule below relies on them:
- Reading what you type, apart from the first four rules. The game goes by key words, so it can
  misread a sentence. Below, a question is "open" or "leading" as the game read it, which may not be
  as you meant it. To be sure of an open question, name a feature and no detail.
- Putting the results into words: the replies, the refusals, the quotes and the whole ending, with
  its names and days.

### Questions
- **A line with the word "what", "which" or "anything" is never put as a leading question,** even in
  the short form. Splitting the line into words is only tested.
- **A line with "behind", "by", "in", "on", "over", "under" or "with" never suggests a border,**
  unless it has a word for the border too.
- **A question is one that your line named, or else your last one, unchanged.** It's your last one
  only in the short form, so no other line suggests a detail that it doesn't name. It always goes to
  somebody whom the line names. It's only tested that a line which names a detail is never put as an
  open question.
- **At a "Which" prompt, a line with a question mark, "what" or "which" is never read as giving
  details.** The same for "n't" is only tested.
- **A refused line changes nothing:** no memory, draft, quote or count of questions, and not your
  last question. Apart from the rules above, which lines are refused is only tested.
- **The short form does just what the full one does.** Two lines that are read as the same question
  print the same text, and leave the same game, draft and quotes.
- **Your last question is the latest one that was really put.** No other line changes it.
- **You get at most four questions a day, for at most four days,** and only a question uses one up.
  That the fourth brings on the next day is only tested.

### Memories
- **Every case is fair.** Each of the real sticker's details starts out as somebody's strong memory.
- **Nothing that you type changes the real sticker.**
- **An open question plants nothing.** It changes nobody's memory, or what they'll talk about,
  though the day's last question is still followed by the evening's chats. It gets the detail of a
  strong memory, the gist of a fair one, and otherwise nothing.
- **A leading question changes no memory but the one that it's about.** The reply is what the
  collector believes afterward, and is a yes only if that's what you suggested.
- **No question or chat overwrites a strong memory.** Which weaker ones give way, and for whom, is
  only tested.

### Blame
- **The game's record of the week is true,** and the ending works from it. It holds just the
  questions that you asked, each with its day, and one chat each way for each pair that met in the
  evening. Who talks about what, and who is won over, is only tested.
- **Every false memory has a true history.** It began as somebody's own mistake, or when you
  suggested that very detail to somebody who hadn't believed it, and they agreed. If it spread, an
  unbroken chain of chats carried it, each one later than the step before.
- **You're only blamed for confirming a mistake that you really suggested,** to that collector, on
  that day. You confirm one just when you suggest what they've had wrong from the start, and they
  aren't yet sure of it.
- **You're cleared only if you planted nothing and confirmed no mistake.** Once somebody's yes has
  changed their mind, or made them sure of a falsehood, you can't be cleared. That a blameless
  player is cleared is only tested.

### Quotes
- **You can only quote what that collector really said to you,** and any vivid reply can be quoted.
  Choosing or dropping a quote changes no memory and no other quote, and uses no question. That it
  leaves the draft alone is only tested.
- **A printed quote is called real just when its little extra is on the real sticker,** and a quote
  is cut just when you filed a different detail.
- **A made-up quote is blamed on something that really happened:** somebody had that detail wrong
  from the start, or you suggested it to that person on that day. That the quoted memory began with
  that person is only tested.
- **The fee counts each printed quote once,** as real or as made up, and no cut one. You get the
  cover just when a printed quote has the rumored detail. The sums in pounds are only tested.

### Secrets
- **The opening gives nothing away** but the case's number, the rumor and what each collector saw
  best.
- **No command gives away a secret before the envelope is opened,** such as whether a quote is real.
  What it prints depends only on what the opening told you, what you've typed, the answers, the day,
  and who met and talked about which feature. The proof leaves out the prompts, and the refusal of a
  line that isn't understood.

Both of these proofs take it on trust that the game's lists of what you've been told hold nothing
more. That's only tested, and so is sending the text to the terminal.

## What's only tested
Besides what's named above: the notebook, the draft, the pictures, the score, the choice of the
last paragraph, the odds of the rumor and the mix of memories in a case.
- src/commands.tests builds sentences whose meaning is known. Each must be read as it was meant or
  be refused, and the plain ones must be understood.
- src/model.tests plays drawn games against a plain model of the rules. It compares the replies,
  the quotes, each evening's news, and the ending's stories, score, summing up and fee.
- src/session.tests plays drawn games in the short form and in full, side by side, with lookups,
  quotes, drafts and refused lines between the questions.
- src/draft.tests fills in drawn descriptions. Each prompt must show the whole draft, and just that
  and the last answer must be filed. Questions and denials are typed in between, and must be
  refused.
- src/secrets.tests plays each drawn case beside a twin that has other secrets but gives the same
  answers. They must print the same text until the envelope is opened, whoever is quoted.
- In src/balance.tests, scripted players check that careful leading beats asking only open
  questions, which beats believing every "yes".

It isn't proved that the game never crashes. A few indexes and assumptions, such as that every
detail has a picture, are checked as it runs.

## The code
src/game.stet has the rules of memory, and src/deal.stet makes a case from its number.
src/session.stet turns a typed line into lines to print, and only src/main.stet reads or prints.
src/quoting.stet keeps the player's quotes, and src/fee.stet judges them and works out the fee.
The briefing and the notebook are handed only `Leads`, `Notes` and `Quotes`, which hold no secret.
