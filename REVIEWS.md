# Reviews

## 2027-01-09, after `where is`

This gives away parts of the story. Each input starts a new game, and `;` separates its lines.

Tried on the built program, with nothing found:
- 600,000 random lines in 400 games, against a separate model of where each thing is. Every list of
  contents and every `where is` agreed with it, and there was no panic or squiggle in narration.
- Typing the hints after 300 random lines, in 500 games. All reached the end.
- 1,575 replies to "Which one?", each against the line with the full name.
- Lines of several MB (under a second each), one of 100 MB, random bytes, CRLF, no last newline, a
  folder as input, and the game piped into itself.

The bugs came from trying wordings by hand. None loses anything or stops the story being finished.

### Bugs, worst first

1. **Saying where a thing is gets "You can't see that here.", though it's in plain view.**
   - Input: `be 44; move the trunk out of the corner`, or
     `move the trunk from the corner to the rug`. That's the move that the last puzzle needs, and
     the game has just said "In the corner: the trunk."
   - Right answer: the trunk moves, as it does for `move the trunk` and for
     `take the trunk out of the corner`. NOTES.md says that if I say where a thing is, I mean one
     that's there.
   - It did: "You can't see that here.", and nothing moved.
   - Likewise, at the start: `move the book from the bed to the table`, `open the book on the bed`
     and `touch the book on the bed`. So does `pull the key out of the keyhole`, after
     `put the fish in the cave; be 8; open the box`.

2. **A refusal tells a right guess at a hidden thing from a wrong one.**
   - Input: `be 44; put the postcard on the trunk; put the diary on the trunk`.
   - Right answer: "You can't see that here." for both. I've never found the postcard and can't get
     to it, and rule 15 says that no name gives away a thing that I haven't earned.
   - It did: "The trunk is not a good place for things." for the postcard, and "You can't see that
     here." for the diary.
   - Likewise at forty-four: `hide the page under the desk` ("You do not see a place to hide things
     there.") and `use the postcard on it` ("Say where, too."). At fifteen,
     `put the green exercise book in the trunk` differs from the same line with "red", so even the
     colour can be had.

3. **What a description calls a thing is refused, if it has "of" or "with" in it.**
   - Input: `put the fish in the cave; be 8; look at the key; take the lost key of the post box`.
     The look says "It is the lost key of the post box."
   - Right answer: "You take the fish key." Rule 14 says that if a description calls a thing
     something, I can call it that.
   - It did: "You can't see that here."
   - Likewise: `be 8; take the stool with three legs`, the description's own words, gets "You can't
     move that."

### For the owner to decide

These follow README.md or NOTES.md, or could be wanted, but a player could be hurt by them.
- **A game isn't saved,** and `quit`, `bye` or the end of the input ends it without asking.
- **Changing the past undoes later work without a word,** even if the thing is put straight back.
  After `put the fish in the cave; be 8; open the box; be 3; take the fish; put it in the cave`, the
  post box is locked again at every age.
- **Two documented refusals bend rule 15.** At three, `where is the postcard` gets "You do not know
  that word yet.", unlike `where is the spoon`. And `get out the moon` gets "You can't see that
  here.", where `get out the spoon` gets "You are on the rug."
- **A thing that's kept secret still takes a detail's name in `where is`.** After `be 8`,
  `look at the fish` shows the painted fish, but `where is the fish` gets "You do not know where
  that is." So does `where is the page`, after `be 44; climb`.
- **"The book" loses the reason why it can't be had.** After
  `climb on the step; put the book on the sunny place; get down`, `take the book` gets "You can't
  see that here.", though there's only one book at three. `take it` says that it's too high.
- **The keyhole can't be named by way of the post box.** At eight,
  `look at the keyhole in the post box` gets "You can't see that in the post box."

## 2027-01-09, a second look

The same program as above, so those three bugs are still there. This looked at what the prose says
at each age, at moving myself, and at the last puzzle. Inputs are written as above.

Tried on the built program, with nothing found:
- Rule 3, in 2,000 pairs of games. After 150 random lines at later ages, an earlier visit gave the
  same answers as without them, to every look, read, `where is`, `think` and `ask` that I tried.
- Rule 11, by `look at` with each word of the openings from eight on and of the descriptions of
  things and places, at every age and after the ending.
- A real terminal, with Ctrl-D in the middle of a line, a pipe that waits for each answer, and a
  full disk.

`take THING from PLACE`, for 609 pairs of nouns at each age, found only bug 6. The rest came from
reading and playing. None stops the story being finished.

### Bugs, worst first

1. **A thing that I hide under the bear is left out in the corner, and is tidied away.**
   - Input: `read the book; hide the book under the bear; be 8`. The first answer invites it: Fox
     hid the moon "under the sleeping bear", and "You could hide it for then."
   - Right answer: "You do not see a place to hide things there.", and nothing moves, as for
     `hide the book under the step`. NOTES.md gives that wherever I know of no hiding place under
     something. (The examples fix what `look under the bear` does, but not this.)
   - It did: "You put the Fox book in the corner." At eight the book is gone, with its clue, until
     I go back and hide it again. `put … under the trunk` does the same at later ages.

2. **The loose board is denied to be where the game says it is.**
   - Input: `read the book; put the fish in the cave; be 8; open the box; be 44; read the postcard;
     think; think; move the trunk; lift the loose board in the corner`. The second `think` says
     "There is a loose board in the corner".
   - Right answer: the hollow and the page, as for `lift the loose board`. It's the last puzzle, in
     the game's own words.
   - It did: "You can't see that in the corner." So does `look at the loose board in the corner`,
     and `where is the loose board in the corner` gets "You do not know where that is."
   - Likewise, `pick up the loose board` gets "You can't move the hollow under the loose board.",
     though `lift up` and `pull up` open it.

3. **Getting up on the stool picks it up.**
   - Input: `be 8; get up on the stool`, or `get back on the stool`.
   - Right answer: "You climb on the stool.", as for `get on the stool`, `get up` and
     `climb up on the stool`. I asked to move myself, and not a thing.
   - It did: "You take the stool." At three, `get up on the step` gets "The step is too heavy for
     you.", which suggests that a toddler can't use it.
   - Likewise, `get back in the cave` and `get inside the cave` get "You can't move the cave."

4. **Two passages are told as if I were still at a younger age.** SPEC.md has descriptions follow
   the age, and both are false at the later one.
   - Input: `put the fish in the cave; be 8; open the box; post the star; be 44; look at the star`.
     It did: "You got it last winter.", of a star from when I was eight. It does so at fifteen too.
   - Input: `put the fish in the cave; be 8; open the box; post the note; be 15; read the note;
     climb; read the green book; be 44; think`. It did: "He has another family, hasn't he? You will
     never ask him", straight after the opening's "Dad died in March".
   - Right answer: wording that's true at that age, as the note and the reader have.

5. **The ending has me sit on the bed and read the page, wherever the page and I are.**
   - Input: the lines of test/walkthrough.sh up to `read the page`, and then
     `put the trunk in the corner; climb; think; look`.
   - Right answer: an ending that agrees with the room. README.md says that I'm where the narrator
     says I am.
   - It did: "You sit on the end of the bed … and read it again … with your finger under the
     words", with the page shut under the trunk. Then `look` says "You are up on the stool."

6. **A book is taken "from the boat" when it isn't on the bed.**
   - Input: `put the book in the cave; be 8; read the blue book; take the book from the boat`.
   - Right answer: "You can't see that on the bed.", as for `take the book from the bed`. NOTES.md
     has "boat" as a name for the bed, and says that I only mean a thing that's where I say.
   - It did: "You take the boat book.", out of the den, so it's no longer hidden.

### For the owner to decide

- **`exit` ends the unsaved game at once, even inside the cave,** where a player may well mean
  "get out". Neither `help` nor README.md lists it. `leave the cave` gets "You can't move the cave."
- **`go to` only looks, unless it's a gap.** After `take the book; go in the cave; go to the rug`,
  `drop the book` puts it in the cave. `go to the floor` leaves me on the stool.
- **"It" is never the board that I've just looked at.** After `move the trunk` and
  `look at the loose board`, `lift it` gets "You take the trunk.", as NOTES.md has it.
- **One stray word gets "You can't see that here." of what's in plain view,** as in
  `read the paper again`, `drop the book here`, `use the key to open the box` and
  `look around the room`. `examine the room` gets it too.
- **What `think` shows can't be looked at.** That goes for "the edge of a loose board", and for the
  ending's van and roofs. `look at the edge` shows the wardrobe's. Rule 11 may not be meant to cover
  these.
