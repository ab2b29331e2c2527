#!/bin/sh
# Plays the whole story through the built program, $PROGRAM. This gives away the ending.
set -eu

"$PROGRAM" > out <<'MOVES'
read the book
hide it in the cave
look in the crack
put the fish in the cave
put the paper in the red mouth
bigger
look under the bed
read the blue book
open the post box
post the note
climb on the stool
read the red book
think
older
read the letter
read the note
climb on the stool
read the exercise book
think
older
climb on the stool
read the exercise book
read the postcard
think
move the trunk
lift the board
read the page
think
quit
MOVES

grep -qF "He couldn't read." out
grep -qF '* The end *' out

# Squiggles belong only in quoted writing, which is indented, and lines fit a terminal.
if grep '^[^ ].*~' out; then exit 1; fi
if grep '.\{73\}' out; then exit 1; fi
