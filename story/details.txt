# A close look at each detail of src/details.stet. src/script.stet explains the format.
#
# Each is one to three sentences, and there's one for each age from the detail's first. It can't
# know where a thing is now, and whatever it mentions has to answer too.

[detail dots]
truth: Each one is a place where he stopped, and worked it out, and went on. There are hundreds, and
  he did them after a full day's work.
hindsight: They have faded to silver. Toward the end they get lighter, as though it had begun to go
  more easily.
doubt: Some have been gone over three or four times. You always meant to ask about them.
school: They go on right to the end. Not one word has been left out.

[detail reader_sawdust]
truth: It fell from him as he bent over the words. He can't have stopped to change after work.
hindsight: It has been shut in there for thirty-six years, and it still smells faintly of oak.
doubt: It is pressed right down into the middle, as if someone had the book open for a long time.
school: It is soft and yellow, and it makes you sneeze. It wasn't there when the book came home from
  school.

[detail rug_sawdust]
truth: He brought it up from work with him, every time that he came to practise. You used to
  complain about it.
hindsight: You have beaten the rug twice, and there is still some in it. You have decided to stop
  trying.
doubt: There is more of it by the desk than anywhere else.

[detail dip]
hindsight: It never did come out. You sit beside it, and not in it.
doubt: It is still there, though he says good night from the door now. You sleep with your feet in
  it.
school: It is not as deep as it was. He doesn't stay long enough now to make it warm.
play: It is still a bit warm from Daddy.

[detail chair]
truth: He could have made himself a bigger one in an afternoon. But then you would have asked what
  it was for.
hindsight: It is absurdly small, and far more worn than one child could account for.
doubt: You outgrew it years ago, but Dad won't hear of getting rid of it. He has had to mend it
  twice, and you hardly sit in it.
school: Dad made it to fit you. Anyone with long legs would have to sit a long way back.

[detail boatyard]
hindsight: It closed the year after he retired. You still look for it first.
doubt: It looks smaller every year. He is always the first one in, and you can't think what he has
  to show for it.
school: It is a long way off, but sometimes you think you can hear Dad in there.

[detail finger_marks]
truth: They are his, from reaching up, day after day. He chose the one place that he thought you
  would never grow into.
hindsight: They have darkened with the years, from being made over and over. You hold up your own
  hand, and it is still too small.
doubt: They are much too big to be yours, and too high to be Mum's.

[detail candles]
truth: He could not write the date, so he gave you the birthday.
hindsight: Each one is drawn as carefully as a dovetail. He never once got the number wrong.
doubt: They stop at eleven. You said that you were too old for them, and then you minded.
school: The last eight are all just the same size. He takes ages over them, and you have to keep
  still.
play: Daddy draws them tall and thin, with a tiny sun on top.

[detail moon]
loose_board: He painted it three times over, knowing that nobody might ever see it.

[detail dad]
truth: You thought that he had left nothing to explain him. He is all over this room, and you have
  only just learned to read him.
hindsight: You keep thinking that you hear him downstairs. He was a quiet man, and the house is not
  much quieter without him.
suspicion: He is out, and you think you know who with. When you try to picture him, he won't look at
  you.
doubt: He won't be back until nine. He will come in looking tired and pleased, and ask about your
  day before you can ask about his.
school: He is downstairs, being quiet. He is quiet a lot since last winter.
play: He is a long way down, but the room still smells like him.
