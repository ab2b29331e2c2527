# Notes

## Open questions about the spec
- **What if I change the past after I've changed the future?** The spec doesn't say. Here the past
  wins: moving a thing undoes whatever was done with that one thing at later ages.
- **What becomes of things that aren't hidden?** The spec only says that hidden things remain. Here
  the rest is tidied out of the room between visits, apart from furniture, so that hiding matters.
- **Should a game be saved?** The spec doesn't ask for it, so a game lasts one sitting.
- **Should a name work before the narrator uses it?** Here it does if it tells of no clue and I know
  its words, as "the blue book" does at three and "the trunk" at eight. The stricter way would
  refuse those.
- **Should "it" ever mean a place?** Here it's only a thing that can be moved. So "look at the box",
  "open it" looks again at whatever I last handled. It could mean the box instead.
- **Should a right guess be told apart from a wrong one?** Until I've solved the riddle, "look under
  the floor" says that there's nothing there, though there is. It could say that I notice nothing.
  The other way round, "take the postcard" at three says that I don't know the word yet, which
  shows that a postcard is coming, where "take the spoon" says that I can't see one.
- **Should "in" and "on" differ?** Here a place has one side that holds things, and the answer says
  which. So "in the wardrobe" puts a thing on top of it, and "on the post box" posts it.
- **Should "Which one?" take a short answer?** Here I have to type the whole command again.

## Rules that must always hold
1. The narrator never uses a word or an idea that I haven't learned at that age.
2. Reaching, lifting and squeezing in follow the same measurements at every age.
3. Nothing that I move or learn changes an earlier visit.
4. Every thing is always in exactly one place.
5. What I hide is still there when I'm older, whatever else I move.
6. Whatever I've done, I can still get to the end of the story, by typing what the hints say.
7. Nothing comes out of a spot that's locked, covered or unnoticed, and a thing only goes where it
   fits.
8. I only learn a clue from a thing that I can get to, and a conclusion from all of its clues.

## Other rules
- Any age can be visited at any time. It's as I left it, unless the past has changed, but I arrive
  standing on the floor.
- The hiding places are under the bed, behind and on top of the wardrobe, the post box, its keyhole
  and the hollow under the floor. What I'm holding isn't hidden. Held furniture ends up on the rug.
- What I've learned stays learned at that age and later ones, even if I then change the past so that
  I couldn't have found it.
- A glance shows only what's below my eyes, and not what's in a hiding place, apart from the keyhole
  and a gap that I'm in. It doesn't show the hollow while the trunk covers it. I can still feel for
  whatever I can reach.
- A thing answers to its earlier names, but not to a word that I haven't learned, nor to a name that
  tells of a clue or a conclusion that I don't have yet. Any other name works once I know its words,
  as "the blue book" does at three. Verbs work at every age. An adult knows every word, and figures
  are learned by eight.
- Handling a thing doesn't need me to have seen it first, as long as I can get to it.
- I can't get into a gap while I'm holding a thing that won't go there, but I can still look and
  reach in.
- Only the stool makes me taller, and only while it's on the rug.
- The post box is open while its key is in the keyhole. While it's locked, flat things can go in and
  nothing can come out. A toddler can't use a key.
- A written clue counts only once I can read all of it. The Fox story can only be had at three.
- Conclusions are drawn only when I `think`. After the ending, I can go on playing.
- If I say where a thing is, as in "take the book from the shelf", I only mean one that's there.
  The keyhole counts as part of the post box.
- "It" is the thing that I last moved or looked at in this visit, or that a hint told me to.
- An empty line means `look`, and the end of the input ends the game.
