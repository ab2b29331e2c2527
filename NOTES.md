# Notes

## Open questions about the spec
- **What if I change the past after I've changed the future?** The spec doesn't say. Here the past
  wins: moving a thing undoes whatever was done with that one thing at later ages.
- **What becomes of things that aren't hidden?** The spec only says that hidden things remain. Here
  the rest is tidied out of the room between visits, apart from furniture, so that hiding matters.
- **Should a game be saved?** The spec doesn't ask for it, so a game lasts one sitting.

## Rules that must always hold
1. The narrator never uses a word or an idea that I haven't learned at that age.
2. Reaching, lifting and squeezing in follow the same measurements at every age.
3. Nothing that I move or learn changes an earlier visit.
4. Every thing is always in exactly one place.
5. What I hide is still there when I'm older.
6. Whatever I've done, I can still get to the end of the story.
