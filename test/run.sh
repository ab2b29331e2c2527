#!/bin/sh
# Tries the built program, $PROGRAM, with input that no player should type.
set -eu

printf '\377\376 take \000\nhands\n' | "$PROGRAM" > out
grep -q 'Your hands are empty.' out

{ yes 'take the very big' | head -n 200000 | tr '\n' ' '; printf '\nhands\n'; } | "$PROGRAM" > out
grep -q 'Your hands are empty.' out

yes 'take book
drop it' | head -n 50000 | "$PROGRAM" > out
test "$(grep -c 'You take the Fox book.' out)" = 25000

{ printf 'look at bed\ntake paper\nput '; yes 'it in' | head -n 200000 | tr '\n' ' '; echo; } | "$PROGRAM" > out
grep -q 'You put the squiggle paper on the big bed.' out

{ printf 'look at '; yes place | head -n 200000 | tr '\n' ' '; printf '\nsunny\n'; } | "$PROGRAM" > out
grep -q 'The sun sits here in the morning.' out

{ printf 'move the '; yes 'sun on the' | head -n 200000 | tr '\n' ' '; printf 'sunny place\n'; } | "$PROGRAM" > out
grep -q "You can't move that." out

{ printf 'look at the '; yes sun | head -n 200000 | tr '\n' ' '; printf '\ntiny\n'; } | "$PROGRAM" > out
grep -q 'It is not hot.' out

{ printf 'look at the sun\n'; yes blue | head -n 200000 | tr '\n' ' '; printf 'rug\n'; } | "$PROGRAM" > out
grep -q 'It is warm on your feet.' out

{ printf "where's "; yes 'the big blue' | head -n 200000 | tr '\n' ' '; printf 'book on the bed\n'; } | "$PROGRAM" > out
grep -q 'The Fox book is on the big bed.' out

{ yes 'where is' | head -n 200000 | tr '\n' ' '; echo; } | "$PROGRAM" > out
grep -q 'You do not know where that is.' out

{ printf 'move the book '; yes 'from the bed' | head -n 200000 | tr '\n' ' '; printf 'to the table\n'; } | "$PROGRAM" > out
grep -q 'You put the Fox book on the table.' out

{ printf 'pull the fish out of the crack '; yes 'behind the giant' | head -n 200000 | tr '\n' ' '; echo; } | "$PROGRAM" > out
grep -q 'You take the shiny fish.' out

{ printf 'hide the book '; yes 'under the bear in the corner' | head -n 200000 | tr '\n' ' '; echo; } | "$PROGRAM" > out
grep -q 'You do not see a place to hide things there.' out

{ printf 'get '; yes 'back up' | head -n 200000 | tr '\n' ' '; printf 'on the step\n'; } | "$PROGRAM" > out
grep -q 'You climb on the step.' out
