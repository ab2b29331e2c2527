> take the postcard
You do not know that word yet.

> take the spoon
You can't see that here.

> get out the moon
You can't see that here.

> get out the spoon
You are on the rug.

> be 8
* You are eight. *

It is raining, and you have been sent upstairs. Dad stopped the Fox
story last winter, right in the middle, and he has never started it
again. Nobody will say why. You think it must be something you did.

Your room. You know where everything is, mostly. You can see the rug,
the bed, your den under the bed, the desk, the windowsill, the shelf,
the wardrobe, the post box, the door frame and the corner.

On the rug: the stool and the loopy note.
On the desk: your gold star.
In the corner: the pirate chest.

Left lying about, and tidied away since then: the blue book, the wooden
fox and the typed letter.

> take the brass key
You can't see that here.

> take the silver key
You can't see that here.

> be 44
* You are forty-four. *

Dad died in March, two years after Mum, and the house is sold. You have
cleared every room but this one. You thought there would be a diary
somewhere, or letters, something to explain him. So far he has not left
so much as a shopping list.

A small back bedroom, with pale oblongs where the posters were. You can
see the rug, the bed, the desk, the windowsill, the shelf, the wardrobe,
the toy post box, the door frame and the corner.

On the rug: the stool.
In the corner: the trunk.

Left lying about, and tidied away since then: the school reader, the
certificate and the note.

> take the postcard out
You can't see that here.

> take the diary out
You can't see that here.

> take the postcard from the box
You can't see that in the toy post box.

> take the diary from the box
You can't see that in the toy post box.
