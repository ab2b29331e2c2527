> read the book
Fox lives in here. You open it and look for him. It is heavy, but you
can lift it.

    ~~~ ~~ ~~~~~ ~~~ ~~~~ ~~~~~ ~~~~~

    ~~~~~~~ ~~~~. ~~~ ~~~~~ ~~~ ~~~~~~~ ~~~~ ~~~~~, ~~~~~~ ~~~~ ~~~~
    ~~~~ ~ ~~~~~~.

Fox is not in the squiggles. He only comes out for Daddy. Daddy does not
look at the book, he looks at you. One time it was upside down, and Fox
came out just the same.

You know how it goes. The moon fell in the sea. Fox got it in his boat
and took it home. He hid it under the floor, under the sleeping bear.
Now he has to put it back, and that is a long, long story.

When you are big, you will know what squiggles say. You could hide it
for then.

> hide it in the cave
You put the Fox book in the cave. It will be safe there.

> put the fish in the cave
You put the shiny fish in the cave. It will be safe there.

> post the paper
You put the squiggle paper in the red mouth. It will be safe there.

> be 8
* You are eight. *

It is raining, and you have been sent upstairs. Dad stopped the Fox
story last winter, right in the middle, and he has never started it
again. Nobody will say why. You think it must be something you did.

Your room. You know where everything is, mostly. You can see the rug,
the bed, your den under the bed, the desk, the windowsill, the shelf,
the wardrobe, the post box, the door frame and the corner.

On the rug: the stool and the loopy note.
On the desk: your gold star.
In the corner: the pirate chest.

Left lying about, and tidied away since then: the wooden fox.

> read the blue book
The big blue book that the Fox story came out of. Now you can read it
for yourself.

    HOW TO BUILD AND MEND SMALL BOATS

    Chapter Four. The ~~~~~ are ~~~~~~~ with ~~~~~, ~~~~~~ well home
    with a ~~~~~~.

You turn every page. It is all like that. There isn't a fox in it
anywhere.

That fits with something else you know. You should stop and think.

> open the box
The key turns, and the little door of the post box swings open.
In the post box: the typed letter.

> post the note
You put the loopy note in the post box. It will be safe there.

> climb
You climb on the stool. Now you can reach more.

> read the red book
You left it in your bag last night, so how did it get up on the shelf?
There is a pencil dot under every word, and sawdust down the middle of
every page. You didn't do that.

    Here is Ben. Here is the dog. Ben can see the dog. Run, dog, run!

It is a baby book. You could read it ages ago. Who would need to go over
it so slowly?

That fits with something else you know. You should stop and think.

> be 15
* You are fifteen. *

You are supposed to be revising. It is Tuesday, so Dad has put on a
clean shirt and gone out without saying where. When you asked Mum, she
turned the radio up. That makes seven years of Tuesdays.

Your room, which you have outgrown in every direction. You can see the
rug, the bed, the desk, the windowsill, the shelf, the wardrobe, the toy
post box, the door frame and the corner.

On the rug: the stool.
In the keyhole: the brass key.
In the corner: the trunk.

Left lying about, and tidied away since then: the school reader and the
certificate.

> read the letter
A typed letter to Dad, from the year you were three. It has been folded
and unfolded until it is soft.

    Dear Mr Marsh, We regret that you have again declined the position
    of foreman. There is no better man in the yard, and the paperwork is
    really very slight. Do reconsider.

Again? They asked him more than once, and you never had any money. Who
turns down a better job over a bit of paperwork?

That fits with something else you know. You should stop and think.

> read the note
A note in quick, sloping handwriting. It fell out of Dad's pocket when
you were eight.

    Tom, Tuesday as usual, the back room. You were wonderful last week.
    No need to tell Pip until you are ready. Margaret.

You read it twice. You don't know anyone called Margaret.

That fits with something else you know. You should stop and think.

> be 44
* You are forty-four. *

Dad died in March, two years after Mum, and the house is sold. You have
cleared every room but this one. You thought there would be a diary
somewhere, or letters, something to explain him. So far he has not left
so much as a shopping list.

A small back bedroom, with pale oblongs where the posters were. You can
see the rug, the bed, the desk, the windowsill, the shelf, the wardrobe,
the toy post box, the door frame and the corner.

On the rug: the stool.
In the keyhole: the brass key.
In the corner: the trunk.

> climb
You climb on the stool. Now you can reach more.

> read the green book
A green exercise book, filled to the last line in pencil. There is a
form stapled inside the cover.

    HERE IS BEN. HERE IS THE DOG. HERE IS THE DOG. FOX. FOX. FOX. PIP.
    PIP. DEAR PIP. DEAR

    Enrolment appraisal: profound dyslexia, undiagnosed. Conceals
    illiteracy by improvising. Remedial phonics, Tuesdays, with Margaret
    Heron.

It goes on for pages. Whoever it is knows your name, and keeps starting
a letter to you.

You know all of those words now. The box for the pupil's name has been
left blank, as a kindness. The box for age says 41.

That fits with something else you know. You should stop and think.

> read the postcard
A picture of the harbour, hardly faded. It has no stamp. The back is in
pencil capitals, ruled underneath.

    PIP. SORRY IT TOOK SO LONG. THE REST IS WHERE FOX KEPT THE MOON.
    DAD.

It is the first thing you have ever had from him in writing.

That fits with something else you know. You should stop and think.

> think
The story came out of the blue book, but it isn't in the blue book. So
Dad made it up. All of it, every night, turning the pages as he went.
But why would anyone pretend to be reading?

Here is Ben. Here is the dog. You know those words: they had pencil dots
under them. So whoever wrote in the exercise book is whoever used to
borrow your reading book, and left sawdust in it.

Margaret, and a child's handwriting. At fifteen there was only one way
to add those up, and you were cold to him for years.

The back room was at the library, and Margaret Heron was a teacher. You
were wonderful last week, she wrote, to a man of 41 who had got to the
end of a sentence. The clean shirt was for school.

He couldn't read. He built boats from memory, and turned down every job
that came with a desk. He held a repair manual on his knee, and gave you
five years of Fox out of his own head.

Then you ran home with a gold star, and told him that now you could
follow along.

So he stopped, before you could find him out. And the next week he took
your reading book out of your bag, sat down at your desk, and began. Mum
turned the radio up because it was his to tell. It was never anything
you did.

Where Fox kept the moon. It comes back whole, in his voice: under the
floor, under the sleeping bear. You look at the trunk, big and brown,
with its round back. You go over the floor where it always stood, and
find the edge of a loose board.

> get down
You are on the rug.

> push the trunk
You put the trunk on the rug.

> get the floorboard
A hollow between two joists, lined with cedar. On the bottom he has
painted a full moon.
In the hollow under the loose board: the folded page.

> take the page
You take the folded page.

> read it
One sheet, in pencil, rubbed out and rewritten until the paper has worn
thin.

    THE END OF FOX.

    Fox kept the moon under the floor a long time. He did not know how
    to put it back and he was ashamed to ask. So it was dark, and the
    cub thought that was because of something the cub did. It was not.
    It was never that.

    Then Fox went to see the Heron and she showed him how you make a
    ladder. It has 26 rungs. He was slow. By the time he got to the top
    the cub was grown and gone and it seemed daft to make a fuss.

    But he put it up anyway. So if you look out, that was him did that.

    Good night Pip.

There is not one mistake in it. You can feel, with your thumb, where
they all were.

That fits with something else you know. You should stop and think.

> think
Twenty-six rungs. You sit on the end of the bed, where the dip is, and
read it again. This time you read it aloud, slowly, with your finger
under the words.

The van has come. It is not quite dark, and over the roofs where the
boatyard used to be, someone has put the moon back.

* The end *

The room is still there at every age, if you want to go back. Otherwise,
quit.

> hint
There is nothing more to find.

> quit
You pull the door to. The room will keep.
