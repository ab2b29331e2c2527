> put the book in the cave
You put the Fox book in the cave. It will be safe there.

> be 8
* You are eight. *

It is raining, and you have been sent upstairs. Dad stopped the Fox
story last winter, right in the middle, and he has never started it
again. Nobody will say why. You think it must be something you did.

Your room. You know where everything is, mostly. You can see the rug,
the bed, your den under the bed, the desk, the windowsill, the shelf,
the wardrobe, the post box, the door frame and the corner.

On the rug: the stool and the loopy note.
On the desk: your gold star.
In the corner: the pirate chest.

Left lying about, and tidied away since then: the wooden fox and the
typed letter.

> climb
You climb on the stool. Now you can reach more.

> move the book from the place to the bed
Which one: the windowsill or the shelf?

> shelf
You put your red reading book on the bed.

> move the book to the desk from under the bed
You put the blue book on the desk.

> put the book on the place
Which one: the blue book or your red reading book?

> blue
Which one: the windowsill or the shelf?

> place
Which one: the windowsill or the shelf?

> windowsill
You put the blue book on the windowsill.

> get down the book
Which one: the blue book or your red reading book?

> red
You take your red reading book.

> hands
You have your red reading book.
