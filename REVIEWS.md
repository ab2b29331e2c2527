# Reviews

## 2027-01-09, after `where is`

This gives away parts of the story. Each input starts a new game, and `;` separates its lines.

Tried on the built program, with nothing found:
- 600,000 random lines in 400 games, against a separate model of where each thing is. Every list of
  contents and every `where is` agreed with it, and there was no panic or squiggle in narration.
- Typing the hints after 300 random lines, in 500 games. All reached the end.
- 1,575 replies to "Which one?", each against the line with the full name.
- Lines of several MB (under a second each), one of 100 MB, random bytes, CRLF, no last newline, a
  folder as input, and the game piped into itself.

The bugs came from trying wordings by hand. None loses anything or stops the story being finished.

### Bugs, worst first

1. **Saying where a thing is gets "You can't see that here.", though it's in plain view.**
   - Input: `be 44; move the trunk out of the corner`, or
     `move the trunk from the corner to the rug`. That's the move that the last puzzle needs, and
     the game has just said "In the corner: the trunk."
   - Right answer: the trunk moves, as it does for `move the trunk` and for
     `take the trunk out of the corner`. NOTES.md says that if I say where a thing is, I mean one
     that's there.
   - It did: "You can't see that here.", and nothing moved.
   - Likewise, at the start: `move the book from the bed to the table`, `open the book on the bed`
     and `touch the book on the bed`. So does `pull the key out of the keyhole`, after
     `put the fish in the cave; be 8; open the box`.

2. **A refusal tells a right guess at a hidden thing from a wrong one.**
   - Input: `be 44; put the postcard on the trunk; put the diary on the trunk`.
   - Right answer: "You can't see that here." for both. I've never found the postcard and can't get
     to it, and rule 15 says that no name gives away a thing that I haven't earned.
   - It did: "The trunk is not a good place for things." for the postcard, and "You can't see that
     here." for the diary.
   - Likewise at forty-four: `hide the page under the desk` ("You do not see a place to hide things
     there.") and `use the postcard on it` ("Say where, too."). At fifteen,
     `put the green exercise book in the trunk` differs from the same line with "red", so even the
     colour can be had.

3. **What a description calls a thing is refused, if it has "of" or "with" in it.**
   - Input: `put the fish in the cave; be 8; look at the key; take the lost key of the post box`.
     The look says "It is the lost key of the post box."
   - Right answer: "You take the fish key." Rule 14 says that if a description calls a thing
     something, I can call it that.
   - It did: "You can't see that here."
   - Likewise: `be 8; take the stool with three legs`, the description's own words, gets "You can't
     move that."

### For the owner to decide

These follow README.md or NOTES.md, or could be wanted, but a player could be hurt by them.
- **A game isn't saved,** and `quit`, `bye` or the end of the input ends it without asking.
- **Changing the past undoes later work without a word,** even if the thing is put straight back.
  After `put the fish in the cave; be 8; open the box; be 3; take the fish; put it in the cave`, the
  post box is locked again at every age.
- **Two documented refusals bend rule 15.** At three, `where is the postcard` gets "You do not know
  that word yet.", unlike `where is the spoon`. And `get out the moon` gets "You can't see that
  here.", where `get out the spoon` gets "You are on the rug."
- **A thing that's kept secret still takes a detail's name in `where is`.** After `be 8`,
  `look at the fish` shows the painted fish, but `where is the fish` gets "You do not know where
  that is." So does `where is the page`, after `be 44; climb`.
- **"The book" loses the reason why it can't be had.** After
  `climb on the step; put the book on the sunny place; get down`, `take the book` gets "You can't
  see that here.", though there's only one book at three. `take it` says that it's too high.
- **The keyhole can't be named by way of the post box.** At eight,
  `look at the keyhole in the post box` gets "You can't see that in the post box."
