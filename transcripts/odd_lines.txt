> smaller
The room does not know you that big, or that little.

> be 9
The room does not know you that big, or that little.

> take
Say what, too.

> hide the book
Say where, too.

> take the bed
You can't move the big bed.

> put the book on the step
The step is not a good place for things.

> dance
You do not know how to do that. You can say "help".

> where book
You do not know how to do that. You can say "help".

> go back
Say what, too.

> look at the back
You pat it, but just a little. You think it goes up and down.

> look at the toast
It is a long way down, but it smells nice. It is for you.

> take the toast
You can't move that.

>
The room is very big, and all of it is yours. You can see the rug, the
big bed, the cave, the table, the sunny place, the high place, the
giant, the crack, the red mouth, the door and the corner.

On the rug: the step and the squiggle paper.
On the big bed: the Fox book.
In the corner: the sleeping bear.

> grow up
* You are eight. *

It is raining, and you have been sent upstairs. Dad stopped the Fox
story last winter, right in the middle, and he has never started it
again. Nobody will say why. You think it must be something you did.

Your room. You know where everything is, mostly. You can see the rug,
the bed, your den under the bed, the desk, the windowsill, the shelf,
the wardrobe, the post box, the door frame and the corner.

On the rug: the stool and the loopy note.
On the desk: your gold star.
In the corner: the pirate chest.

Left lying about, and tidied away since then: the blue book, the wooden
fox and the typed letter.

> measure me
Dad marks how tall you are here, every birthday. Other dads write the
date. Yours draws the right number of candles. Today you are 127
centimetres tall.

> bye
You turn off the light.
