> stuck
Have a good look at the Fox book, on the big bed.

> look at it
Fox lives in here. You open it and look for him. It is heavy, but you
can lift it.

    ~~~ ~~ ~~~~~ ~~~ ~~~~ ~~~~~ ~~~~~

    ~~~~~~~ ~~~~. ~~~ ~~~~~ ~~~ ~~~~~~~ ~~~~ ~~~~~, ~~~~~~ ~~~~ ~~~~
    ~~~~ ~ ~~~~~~.

Fox is not in the squiggles. He only comes out for Daddy. Daddy does not
look at the book, he looks at you. One time it was upside down, and Fox
came out just the same.

You know how it goes. The moon fell in the sea. Fox got it in his boat
and took it home. He hid it under the floor, under the sleeping bear.
Now he has to put it back, and that is a long, long story.

When you are big, you will know what squiggles say. You could hide it
for then.

> hint
The Fox book is on the big bed. You could put it in the cave.

> put it in the cave
You put the Fox book in the cave. It will be safe there.

> ask Daddy
"Daddy! More Fox!" "At night, Pip," he says, from a long way down.

> think
You think about Fox, and Daddy, and toast.

    Fox hid the moon under the sleeping bear. Daddy looks at you, not
    the book.

> be 8
* You are eight. *

It is raining, and you have been sent upstairs. Dad stopped the Fox
story last winter, right in the middle, and he has never started it
again. Nobody will say why. You think it must be something you did.

Your room. You know where everything is, mostly. You can see the rug,
the bed, your den under the bed, the desk, the windowsill, the shelf,
the wardrobe, the post box, the door frame and the corner.

On the rug: the stool and the loopy note.
On the desk: your gold star.
In the corner: the pirate chest.

Left lying about, and tidied away since then: the wooden fox and the
typed letter.

> hint
Have a good look at the blue book, in your den under the bed.

> read it
The big blue book that the Fox story came out of. Now you can read it
for yourself.

    HOW TO BUILD AND MEND SMALL BOATS

    Chapter Four. The ~~~~~ are ~~~~~~~ with ~~~~~, ~~~~~~ well home
    with a ~~~~~~.

You turn every page. It is all like that. There isn't a fox in it
anywhere.

That fits with something else you know. You should stop and think.

> think
The story came out of the blue book, but it isn't in the blue book. So
Dad made it up. All of it, every night, turning the pages as he went.
But why would anyone pretend to be reading?

> ask
"Dad, who wrote Fox?" There is a long quiet in the kitchen. "Oh, nobody
much," he says.
