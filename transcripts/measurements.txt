> take the step
The step is too heavy for you.

> take little fox
You can't reach what is on the sunny place. It is too high.

> put the book in the crack
The Fox book will not go in the crack.

> take the book
You take the Fox book.

> climb on the step
You climb on the step. Now you can reach more.

> take little fox
You can't lift Little Fox too. Put something down first.

> look in the crack
It is thin and dark, and it smells like trees. Things are safe here. You
can't get in with the Fox book.
In the crack: the shiny fish.

> drop the book
You put the Fox book on the rug.

> climb on the bed
Bounce, bounce, bounce. But there is nothing to reach from here, so you
get down.

> be 8
* You are eight. *

It is raining, and you have been sent upstairs. Dad stopped the Fox
story last winter, right in the middle, and he has never started it
again. Nobody will say why. You think it must be something you did.

Your room. You know where everything is, mostly. You can see the rug,
the bed, your den under the bed, the desk, the windowsill, the shelf,
the wardrobe, the post box, the door frame and the corner.

On the rug: the stool and the loopy note.
On the desk: your gold star.
In the corner: the pirate chest.

Left lying about, and tidied away since then: the blue book, the wooden
fox and the typed letter.

> put the stool on the bed
You put the stool on the bed.

> climb
The stool has to be on the rug first.

> be 15
* You are fifteen. *

You are supposed to be revising. It is Tuesday, so Dad has put on a
clean shirt and gone out without saying where. When you asked Mum, she
turned the radio up. That makes seven years of Tuesdays.

Your room, which you have outgrown in every direction. You can see the
rug, the bed, the desk, the windowsill, the shelf, the wardrobe, the toy
post box, the door frame and the corner.

On the bed: the stool.
In the corner: the trunk.

Left lying about, and tidied away since then: the school reader, the
certificate and the note.

> put the stool under the bed
You are too big to get in the space under the bed.
