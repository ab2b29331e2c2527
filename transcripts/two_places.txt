> put the book on the bed in the cave
You put the Fox book in the cave. It will be safe there.

> hide the book under the bed on the floor
You do not see a place to hide things there.

> put the paper in the crack behind the giant
You put the squiggle paper in the crack. It will be safe there.

> move the book to the table from the bed
You can't see that on the big bed.

> move the book to the table from under the bed
You put the Fox book on the table.

> pull the paper out from behind the giant
You take the squiggle paper.

> climb
You climb on the step. Now you can reach more.

> get down the fox from the table
You can't see that on the table.

> get down the fox from the sunny place
You take Little Fox.

> get down the step
You are on the rug.

> hands
You have Little Fox and the squiggle paper.
