#!/bin/sh
# Plays the built program, $PROGRAM, in an empty folder.
set -eu

expect_text() {
  grep -qF -- "$2" "$1" || { echo "expected '$2' in $1, but got: $(tail -n 60 "$1")"; exit 1; }
}

# The README's examples, and then the real sticker of case 7.
cat > moves <<'MOVES'
otto hat
Otto, what was it wearing?
mabel crown
Mabel, wasn't it a crown?
notes
file walrus stetson balloon
broomstick
pyramids
rope
MOVES
"$PROGRAM" --case 7 < moves > first
expect_text first 'A crown, yes! Oh, you clever thing. It had a price tag hanging off it.'
expect_text first "You put the crown in Mabel's head on Monday."
expect_text first 'You got 6 of 6 right'

"$PROGRAM" --case 7 < moves > second
cmp first second

echo 'file fox fez banjo canoe moon rope' | "$PROGRAM" > random
expect_text random 'The real number 114'

# A line may be any length.
{ printf 'otto '; yes the | head -n 1000000 | tr '\n' ' '; echo hat; } > long
"$PROGRAM" --case 7 < long > out
expect_text out '[Monday: 3 questions left today]'

{ printf 'Mabel, what was under '; yes the | head -n 1000000 | tr '\n' ' '; echo crown; } > long
"$PROGRAM" --case 7 < long > out
expect_text out 'That names the crown, so it would be a leading question.'

# A draft may be changed any number of times.
{ echo file; yes stars | head -n 200000; echo rope; } > long
"$PROGRAM" --case 7 < long | tail -n 10 > out
expect_text out 'So far: border rope. To change one, name another.'

# So may a quote, and its line may be any length too.
{
  printf 'len fox\nmabel crown\n'
  yes 'quote mabel hat
unquote hat' | head -n 200000
  printf 'quote len '; yes the | head -n 1000000 | tr '\n' ' '; echo animal
  echo 'file walrus stetson balloon broomstick pyramids rope'
} > long
"$PROGRAM" --case 7 < long | tail -n 60 > out
expect_text out "- Len's quote was real."
expect_text out 'Your fee: description 60, real quotes 5, made-up quotes 0, cover 30.'

# So may the short form's line, and it may be refused any number of times.
{
  echo 'mabel crown'
  yes 'What about Len?' | head -n 200000
  yes and | head -n 1000000 | tr '\n' ' '; echo len
} > long
"$PROGRAM" --case 7 < long | tail -n 10 > out
expect_text out "A crown! That's it!"
expect_text out '[Monday: 2 questions left today]'

# A line may point any number of times, and a denial at a "Which" prompt may be any length.
{
  printf 'Len, was '; yes 'the animal on' | head -n 300000 | tr '\n' ' '; echo stars
  printf 'Len, what was '; yes "under the animal's hat" | head -n 200000 | tr '\n' ' '; echo
  echo 'file walrus stetson balloon broomstick pyramids'
  yes it | head -n 1000000 | tr '\n' ' '; echo "wasn't rope"
} > long
"$PROGRAM" --case 7 < long | tail -n 30 > out
expect_text out 'That would suggest a border of stars.'
expect_text out 'About what?'
expect_text out 'To ask, name a collector.'
