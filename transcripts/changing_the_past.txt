> put the fish in the cave
You put the shiny fish in the cave. It will be safe there.

> be 8
* You are eight. *

It is raining, and you have been sent upstairs. Dad stopped the Fox
story last winter, right in the middle, and he has never started it
again. Nobody will say why. You think it must be something you did.

Your room. You know where everything is, mostly. You can see the rug,
the bed, your den under the bed, the desk, the windowsill, the shelf,
the wardrobe, the post box, the door frame and the corner.

On the rug: the stool and the loopy note.
On the desk: your gold star.
In the corner: the pirate chest.

Left lying about, and tidied away since then: the blue book, the wooden
fox and the typed letter.

> open the box
The key turns, and the little door of the post box swings open.
There is nothing in the post box.

> put the note in the box through the slot
You put the loopy note in the post box. It will be safe there.

> look at the keyhole in the post box
It has a tiny fish painted over it. The post box opens while its key is
in here.
In the keyhole: the fish key.

> take the fish from the keyhole
You take the fish key.

> use it on it
The key turns, and the little door of the post box swings open.
In the post box: the loopy note.

> be 3
* You are three. *

The room is very big, and all of it is yours. You can see the rug, the
big bed, the cave, the table, the sunny place, the high place, the
giant, the crack, the red mouth, the door and the corner.

On the rug: the step and the squiggle paper.
On the big bed: the Fox book.
In the corner: the sleeping bear.

> take the fish
You take the shiny fish.

> be 8
* You are eight. *

Your room. You know where everything is, mostly. You can see the rug,
the bed, your den under the bed, the desk, the windowsill, the shelf,
the wardrobe, the post box, the door frame and the corner.

On the rug: the stool.
On the desk: your gold star.
In the corner: the pirate chest.

Left lying about, and tidied away since then: the blue book, the wooden
fox, the fish key and the typed letter.

> look in the box
Dad made it and fixed it to the wall. It has a slot for flat things, and
a little door with a keyhole. Nobody ever looks inside.
The post box is locked. Only flat things will go through the slot. You
can see something in there, in the dark.

> where is the note
The loopy note is in the post box.

> where is the key
The fish key has been tidied away.
