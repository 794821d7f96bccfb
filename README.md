# The Sticker Nobody Had

A game for the terminal. Five old collectors once glimpsed sticker number 114, and you have sixteen
questions, over four days, to find out what was on it. Open questions get thin answers. Leading
ones get vivid answers, and can overwrite a weak memory, which then spreads when the collectors
chat. You file your description, see the real sticker, and learn what you put into their heads.

    stet build
    tmp/main             # a random case
    tmp/main --case 7    # the same case every time

| Type | To |
|-|-|
| `otto hat` or `Otto, what was it wearing?` | ask an open question |
| `mabel crown` or `Mabel, wasn't it a crown?` | ask a leading question |
| `notes`, `people`, `options`, `help` | look something up, at no cost |
| `file` or `file fox fez banjo canoe moon rope` | write your description, and open the envelope |
| `quit` | leave it sealed |

Here is `mabel crown` in case 7. Until you asked, she had never thought of a crown.

    You:   "It was wearing a crown, wasn't it?"
    Mabel: "A crown, yes! Oh, you clever thing. It had a price tag hanging off it.
           I can smell the bubble gum!"

## What's proved
- An open question changes nobody's memory, or what they'll talk about, and only names a detail
  that the collector already believed in. A leading question changes no memory but the one that it's
  about. Telling the two kinds apart in a typed sentence is only tested.
- Every false memory traces to somebody's original mistake, or to a leading question that you put
  to them about that very detail, through an unbroken chain of conversations that carried it.
  Putting that trail into words in the ending is only tested.
- Nothing that you type changes the real sticker. That the ending shows it is only tested.
- No question or chat overwrites a strong memory.
- In every case, each of the real sticker's details starts out as somebody's strong memory.

## What's only tested
Which weak memories give way, how details spread, the sixteen-question limit, the notebook, the
pictures and the score. Scripted players also check that careful leading beats asking only open
questions, which beats believing every "yes".

## The code
src/game.stet has the rules of memory, and src/deal.stet makes a case from its number.
src/session.stet turns a typed line into lines to print, and only src/main.stet reads or prints.
