#!/bin/sh
# Plays the built program, $PROGRAM, in an empty folder.
set -eu

printf 'mabel hat\nlen crown\n' > moves
"$PROGRAM" --case 7 < moves > first
"$PROGRAM" --case 7 < moves > second
cmp first second
grep -qF "It was wearing a crown, wasn't it?" first
grep -qF '[Monday: 2 questions left today]' first
