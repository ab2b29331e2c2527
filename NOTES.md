# Notes

"I" is the player. README.md explains the terms *thing*, *place*, *detail*, *owner* and *idea*.

## Rules that must always hold
1. **Words.** The narrator never uses a word or an idea that I haven't learned at that age, whatever
   I've found out when older. That goes for a detail's name and its close look too. No name works
   with a word that I haven't learned.
2. **Measurements.** Reaching, lifting and squeezing in follow the same measurements at every age,
   and a thing only goes where it fits.
3. **Shut places.** Nothing comes out of a place that's locked, covered or unnoticed.
4. **Time.** Nothing that I move or learn changes an earlier visit. What I hide is still there when
   I'm older, whatever else I move.
5. **One place.** Every thing is always in exactly one place. When I'm told where a thing is, that's
   where it is in this visit.
6. **Clues.** I only learn a clue from a thing that I can get to, and a conclusion from all of its
   clues.
7. **The ending.** Whatever I've done, I can still get to the end of the story, by typing what the
   hints say, with or without "it" for a hint's thing.
8. **Secrets.** Nothing that I type as a name, or in reply to "Which one?", gives away a thing, a
   place, a name or a clue that I haven't earned. A close look gives away no clue, conclusion or
   hidden thing that looking at its owner wouldn't. No refusal tells a hidden thing that I haven't
   earned from one that doesn't exist. That covers the things that are hidden in this visit, and not
   a thing that hasn't come yet, or a hidden thing's details.
9. **Looking and asking.** A close look, "Which one?" and asking where something is all move
   nothing, not even me. The first two teach nothing.
10. **Descriptions.** Whatever a description says is here to be seen, I can look at. If it calls a
    thing or a place something, I can call it that, and the line does just what it does with the
    usual name.
11. **"It" and short answers.** A line with "it", or one finished by a short answer, does exactly
    what the line with the full name would do.
12. **Saying where.** Saying where a thing is changes nothing if it's there, and moves nothing if it
    isn't.
13. **Hiding under.** Asking to hide a thing under something never leaves it out in the open.

## Other rules

### Visits and clues
- A visit is as I left it, unless the past has changed, but I arrive standing on the floor.
- The hiding places are under the bed, behind and on top of the wardrobe, the post box, its keyhole
  and the hollow under the floor. What I'm holding isn't hidden. Held furniture ends up on the rug.
- What I've learned stays learned at that age and later ones, even if I then change the past so that
  I couldn't have found it.
- A written clue counts only once I can read all of it. The Fox story can only be had at three.
- Conclusions are drawn only when I `think`. After the ending, I can go on playing.

### Seeing and moving
- A glance shows only what's below my eyes, and not what's in a hiding place, apart from the keyhole
  and a gap that I'm in. It doesn't show the hollow while the trunk covers it.
- I can handle whatever I can get to, without having seen it first.
- I can't get into a gap while I'm holding a thing that won't go there, but I can still look and
  reach in.
- "Get" with a direction moves me, as in "get inside the cave", but "get down" and "get out" fetch a
  thing other than the stool. "Back" and "up" before the direction change nothing.
- Only the stool makes me taller, and only while it's on the rug.
- The post box is open while its key is in the keyhole. While it's locked, flat things can go in. A
  toddler can't use a key.
- "In" and "on" are alike. A place has one side that holds things, and the answer says which. So "in
  the wardrobe" puts a thing on top of it, and "on the post box" posts it.
- Where I know of no hiding place under or behind something, I'm told that I don't see one. A right
  guess and a wrong one get the same answer. Looking under the trunk shows the corner, while it's
  there. To put a thing under it there is to put it in the hollow, once I know of that.
- The loose board and its hollow are in the corner, but a thing in the hollow isn't. Taking the
  board, in any words, or moving or pulling it, is looking in the hollow.

### Words and names
- Verbs work at every age. An adult knows every word, and figures are learned by eight.
- A thing answers to its earlier names. A name that tells of a clue or a conclusion has to be
  earned, as "the teacher's note" does. Any other works once I know its words, as "the blue book"
  does at three.
- The words that a description or an opening uses for what a thing or a place is like work as the
  words of its names do, at any age that knows them. "Heavy" and "locked" work even once they've
  stopped being so.
- If such a word already makes a detail's name, the detail keeps it. So "the ash bed" is a close
  look, and the letter doesn't answer to "folded", as "the folded paper" is the last page's sheet.
- A place that's mentioned in another name can have its own words there, but only along with its
  noun. So "the gap behind the tall wardrobe" works, and "the tall gap" doesn't.
- "Sea" is another name for the rug, "boat" for the bed, and "form" for the exercise book.
- A name with a word that I haven't learned is refused as that. So at three, "take the postcard"
  says that I don't know the word yet, where "take the spoon" says that I can't see one. Rule 8
  comes first, so at eight "the brass key" gets just what "the silver key" does, if I've never found
  the key and can't get to it.
- Apart from that and `where is`, a thing that's hidden from me or isn't in the room is refused just
  as a word that means nothing is, whatever else is wrong with the line.
- A curly apostrophe is read as a straight one.
- An empty line means `look`, and the end of the input ends the game.

### Saying where a thing is
- If I say where a thing is, as in "take the book from the shelf", I only mean one that's there,
  whatever the verb. If none is, I'm told "You can't see that on the shelf.", apart from in
  `where is`. The keyhole counts as part of the post box.
- After a verb that can be told where a thing is to go, or after "use", a single place says that,
  unless it follows "from", "off" or "out of". So "move the book on the table" puts it there.
- Of two places, the first is where the thing is, as in "put the book on the bed in the cave". If
  the first follows "to", "into", "onto" or "through", it isn't. A "from" can also come last.
- Two names for one place count as one, as in "the crack behind the giant", and so does a place
  with the one that it's part of. That doesn't reach across "to", "into" or "onto".
- "Hide the book under the bed on the floor" is refused, even if the book is under the bed.

### "It"
- "It" is the last thing or the last place of this visit. The last thing is the one that I last
  moved or looked at, that a hint told me to move, look at or climb on, or that was the only one in
  an answer to `where is`. The last place is the one that I last looked at, opened or went into,
  even if it was locked or out of reach. A close look counts as looking at the detail's owner,
  unless that's the room.
  - As the thing to be moved, read or used, in "where is it", and in any "with it", it's the last
    thing.
  - As where a thing is to go, and in "use the key on it", it's the last place. So it is anywhere
    after the first "in", "on" or the like in such a line, apart from one that follows "from".
  - Anywhere else, it's whichever came later. Turning the key counts as opening the post box, and
    the box is then later than the key.
  - If "it" would be the gap under the bed, "under it" is that same gap. Likewise "behind it", for
    behind the wardrobe.
  - With nothing to stand for, the answer is "Say what, too.", or "Say where, too." where it has
    to be the last place.

### "Which one?"
- The very next line answers it, if it has only words that could name a choice at that moment, with
  or without "the" and "one". Any other line drops the question, and is a command of its own.
- If the words fit one choice, the waiting command is finished with its name, and any second doubt
  is asked about. If they fit several, I'm asked again among those.

### Details
- A detail is anything to see or touch that a description mentions, and that isn't a thing or a
  place. Its owner is what's described, or the room for the openings and `look`. Dad, Mum and my own
  body are details of the room at every age. What's real but somewhere else, such as the radio or
  the toast, is a detail. What a description says isn't there, or only compares with, is not, and
  nor is what a writing or the Fox story tells of.
- Looking at, touching, reading, opening, using or going to one gives a close look: one to three
  sentences in the voice of my age, which mention nothing new to see unless that answers too. It
  changes with the truth about Dad, where that changes its meaning.
- From eight on, opening or unlocking the post box's little door, or using the key on it, is no
  close look. It does just what that line does with "post box", whether or not I have the key.
- A detail answers from when its owner's description would mention it, read or not, and at all
  later ages. It only answers while looking at the owner would give that description. Otherwise I
  get "You can't see that here.", whatever the command, apart from `where is`. So "get out the
  moon" gets that, where "get out the spoon" moves me.
- Moving one gets "You can't move that.", and putting a thing in or on one gets "That is not a
  good place for things." Climbing on one, or looking under it, is refused as for the desk.
- A name that fits a place that I've noticed, or a thing within reach, means that. So at eight
  "the fish" is the key if I can reach it, and otherwise the one that's painted over the keyhole.
  "The door" is the door frame.
- A name that fits several details means the one whose owner `look at it` would show. Failing
  that, I'm asked "Which one?", with things first, then places, then the room. Each is named with
  its owner, as in "the sawdust in the rug", and that name can be typed.
- "The back" and "the top" can be details, but "go back" and "on top" aren't about them. A thing
  that's put on the wardrobe's top goes on top of the wardrobe.

### `where is`
- `where is NAME`, or `where's NAME`, says that a thing is in or on a place, that I have it, or that
  it has been tidied away, even if it's out of sight or out of reach. `help` lists it at every age.
- A name that fits a thing that has come into the room by this age means that thing, and not a
  detail. If it fits several, I'm told of each on its own line, in the order of "Which one?".
- A thing that comes into the room hidden is left out unless I can get to it now, or have found it
  at this age or an earlier one. I've found it once it has been the last thing, or I've been told
  where it is, by a look in its place or by asking. It stays found if I change the past.
- A place gets "That is right here.", and doesn't become "it". A detail gets what `look at` gives.
  If the name fits several places or details, I'm asked "Which one?".
- With nothing to tell, the answer is "You do not know where that is." That goes for a thing that
  hasn't come yet, a place that I haven't noticed, and a detail that doesn't answer now.
- With no name, the answer is "Say what, too." "Where" without "is" is no command.
