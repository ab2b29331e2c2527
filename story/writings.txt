# What's written on things. A writing's one phrase is labelled with the skill that it takes to read.
# It's given in full, and the reader's vocabulary decides how much of it comes through.

[writing boat_title]
print: HOW TO BUILD AND MEND SMALL BOATS

[writing boat_chapter]
print: Chapter Four. The seams are caulked with oakum, driven well home with a mallet.

[writing job_offer]
print: Dear Mr Marsh, We regret that you have again declined the position of foreman. There is no
  better man in the yard, and the paperwork is really very slight. Do reconsider.

[writing primer]
print: Here is Ben. Here is the dog. Ben can see the dog. Run, dog, run!

[writing award]
print: To Pip Marsh, for reading a whole book with no help.

[writing invitation]
handwriting: Tom, Tuesday as usual, the back room. You were wonderful last week. No need to tell
  Pip until you are ready. Margaret.

[writing exercises]
print: HERE IS BEN. HERE IS THE DOG. HERE IS THE DOG. FOX. FOX. FOX. PIP. PIP. DEAR PIP. DEAR

[writing form]
handwriting: Enrolment appraisal: profound dyslexia, undiagnosed. Conceals illiteracy by
  improvising. Remedial phonics, Tuesdays, with Margaret Heron.

[writing riddle]
print: PIP. SORRY IT TOOK SO LONG. THE REST IS WHERE FOX KEPT THE MOON. DAD.

[writing last_page]
print: THE END OF FOX.

  | Fox kept the moon under the floor a long time. He did not know how to put it back and he was
  ashamed to ask. So it was dark, and the cub thought that was because of something the cub did. It
  was not. It was never that.

  | Then Fox went to see the Heron and she showed him how you make a ladder. It has 26 rungs. He
  was slow. By the time he got to the top the cub was grown and gone and it seemed daft to make a
  fuss.

  | But he put it up anyway. So if you look out, that was him did that.

  | Good night Pip.

# What the character makes of each clue.

[idea fox_story]
fox_story: Fox is not in the squiggles. He only comes out for Daddy. Daddy does not look at the
  book, he looks at you. One time it was upside down, and Fox came out just the same.

  You know how it goes. The moon fell in the sea. Fox got it in his boat and took it home. He hid it
  under the floor, under the sleeping bear. Now he has to put it back, and that is a long, long
  story.

[idea boat_book]
boat_book: You turn every page. It is all like that. There isn't a fox in it anywhere.

[idea pencil_dots]
pencil_dots: It is a baby book. You could read it ages ago. Who would need to go over it so slowly?

[idea refused_job]
truth: The paperwork was really very slight. It might as well have been a cliff.
refused_job: Again? They asked him more than once, and you never had any money. Who turns down a
  better job over a bit of paperwork?

[idea tuesdays]
lessons: It is a teacher's note. She wrote it joined up, to give him something to aim at.
tuesdays: You read it twice. You don't know anyone called Margaret.

[idea practice]
lessons: It goes on for pages. He starts the letter to you eleven times.
practice: It goes on for pages. Whoever it is knows your name, and keeps starting a letter to you.

[idea assessment]
assessment: You know all of those words now. The box for the pupil's name has been left blank, as a
  kindness. The box for age says 41.

[idea riddle]
riddle: It is the first thing you have ever had from him in writing.

[idea story_ending]
story_ending: There is not one mistake in it. You can feel, with your thumb, where they all were.
