# Piecing it together. An [idea] is told when it's first reached, and a [recall] while it's still a
# loose end.

[question]
farewell: You have it all now, or as much as he left.
truth: You know why the story stopped. You still don't know how it ends.
hindsight: Why did the story stop, and where did he go on Tuesdays? There is nobody left to ask but
  the room, and the people you used to be in it.
doubt: Where does Dad go on Tuesdays? And why, since you are asking, did he stop the story?
school: Why did Dad stop the story?
play: You think about Fox, and Daddy, and toast.

[something_fits]
school: That fits with something else you know. You should stop and think.

[recall fox_story]
hindsight: Fox hid the moon under the floor, under the sleeping bear. Dad never looked at the page.
school: When you were little, Dad told Fox without ever looking at the page.
play: Fox hid the moon under the sleeping bear. Daddy looks at you, not the book.

[recall boat_book]
boat_book: The blue book is all about boats, with no fox in it.

[recall pencil_dots]
pencil_dots: Someone went through your reading book at night, one word at a time.

[recall refused_job]
refused_job: Dad kept turning down a better job, because of the paperwork.

[recall tuesdays]
tuesdays: On Tuesdays Dad went to see someone called Margaret.

[recall practice]
practice: Someone filled an exercise book with wobbly letters, and hid it in your room.

[recall assessment]
assessment: The exercise book belonged to someone of 41 who could not read.

[recall riddle]
riddle: The rest is where Fox kept the moon. You would have known where that was, once.

[recall story_ending]
story_ending: Dad wrote the end of Fox, and hid it. You can't yet see all that he meant by it.

[idea made_up]
made_up: The story came out of the blue book, but it isn't in the blue book. So Dad made it up. All
  of it, every night, turning the pages as he went. But why would anyone pretend to be reading?

[recall made_up]
made_up: Dad made Fox up, and pretended to be reading.

[idea copying]
copying: Here is Ben. Here is the dog. You know those words: they had pencil dots under them. So
  whoever wrote in the exercise book is whoever used to borrow your reading book, and left sawdust
  in it.

[recall copying]
copying: Whoever borrowed your reading book was copying it out.

[idea suspicion]
lessons: Margaret, and a child's handwriting. At fifteen there was only one way to add those up, and
  you were cold to him for years.
suspicion: A woman called Margaret. Some little kid, just learning to write, who knows your name.
  Every Tuesday. You feel sick. He has another family, hasn't he? You will never ask him, and you
  will never forgive him either.

[recall suspicion]
suspicion: You suspect that Dad had another family. It doesn't explain everything.

[idea lessons]
lessons: The back room was at the library, and Margaret Heron was a teacher. You were wonderful last
  week, she wrote, to a man of 41 who had got to the end of a sentence. The clean shirt was for
  school.

[recall lessons]
lessons: On Tuesdays Dad had lessons. You can't yet see how far back it goes, or what it cost him.

[idea truth]
truth: He couldn't read. He built boats from memory, and turned down every job that came with a
  desk. He held a repair manual on his knee, and gave you five years of Fox out of his own head.

  Then you ran home with a gold star, and told him that now you could follow along.

  So he stopped, before you could find him out. And the next week he took your reading book out of
  your bag, sat down at your desk, and began. Mum turned the radio up because it was his to tell.
  It was never anything you did.

[recall truth]
truth: Dad couldn't read, and he learned because of you.

[idea loose_board]
loose_board: Where Fox kept the moon. It comes back whole, in his voice: under the floor, under the
  sleeping bear. You look at the trunk, big and brown, with its round back. You go over the floor
  where it always stood, and find the edge of a loose board.

[recall loose_board]
loose_board: There is a loose board in the corner, where the sleeping bear lay.

[idea farewell]
farewell: Twenty-six rungs. You sit on the end of the bed, where the dip is, and read it again. This
  time you read it aloud, slowly, with your finger under the words.

  The van has come. It is not quite dark, and over the roofs where the boatyard used to be, someone
  has put the moon back.

[keepsake]
hindsight: The wooden fox has come all this way with you. He is still looking up, and now you know
  what at.

[the_end]
hindsight: * The end *

  The room is still there at every age, if you want to go back. Otherwise, quit.
