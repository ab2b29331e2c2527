# How the room and its things look. src/script.stet explains the format. Whatever depends on the
# size of a body is left out, since the narrator works that out.

[heading]
hindsight: You are forty-four.
doubt: You are fifteen.
school: You are eight.
play: You are three.

[opening]
hindsight: Dad died in March, two years after Mum, and the house is sold. You have cleared every
  room but this one. You thought there would be a diary somewhere, or letters, something to explain
  him. So far he has not left so much as a shopping list.
doubt: You are supposed to be revising. It is Tuesday, so Dad has put on a clean shirt and gone out
  without saying where. When you asked Mum, she turned the radio up. That makes seven years of
  Tuesdays.
school: It is raining, and you have been sent upstairs. Dad stopped the Fox story last winter, right
  in the middle, and he has never started it again. Nobody will say why. You think it must be
  something you did.
play: It is morning, and the sun is on the floor. Daddy made this room for you. He made the bed and
  the table and the giant. At night he sits here with the big blue book, and Fox comes out of it.

[room]
truth: A small back bedroom, made by hand by a man who found other ways to say things.
hindsight: A small back bedroom, with pale oblongs where the posters were.
doubt: Your room, which you have outgrown in every direction.
school: Your room. You know where everything is, mostly.
play: The room is very big, and all of it is yours.

[locked]
keys: The post box is locked. Only flat things will go through the slot.
play: The red mouth only opens a tiny bit, for paper.

[spot rug]
hindsight: A blue rag rug, worn through in a path from the door to the desk. The worn places are a
  man's stride apart.
doubt: A blue rag rug. There is sawdust in it again.
school: A blue rug, made out of old shirts.
play: It is blue, so it is the sea.

[spot bed]
hindsight: Ash, dovetailed, and built into the wall. The buyers are getting it whether they like it
  or not.
doubt: Dad built it into the wall, so you can't even move it. Your feet touch the end.
school: Dad built it like a bunk in a ship. He still sits on the end at bedtime, but now he only
  says good night.
play: It is a boat. There is a dip at the end where Daddy sits.

[spot under_bed]
hindsight: A few inches of dust. It is hard to believe that you once had a whole country under
  there.
doubt: It is just a space under a bed.
school: Your den. Nobody who tidies up can get in, so whatever you leave here stays.
play: It is dark and warm, and it goes back and back. Big people can't come in. Things are safe
  here.

[spot desk]
truth: A child's desk. He must have sat with his knees against the drawer, year after year, while
  you were at school.
doubt: Your desk. Someone has pressed so hard with a pencil that rows of letters are dented into the
  wood. You don't press like that.
school: Your desk. In the mornings the chair is sometimes pushed right back, as if for long legs.
play: It has four legs, but it does not go for walks.

[spot windowsill]
hindsight: From here you can see the flats that stand where the boatyard was.
doubt: From here you can see the boatyard, where Dad has had the same job for ever. Men he trained
  are in charge of him now.
school: From here you can see the boatyard, where Dad works, and a bit of the river.
play: The sun sits here in the morning.

[spot shelf]
hindsight: One plank, perfectly level. It held the only books in the house.
school: Dad put it up for your books. It is the right height for him.
play: It is where things go when you are not to have them.

[spot wardrobe]
hindsight: He built it in the room, and it will never go through the door. It stands a little out
  from the wall.
doubt: It goes nearly to the ceiling. The top is the one place that Mum never dusts, but there are
  finger marks along the edge.
school: It is full of school clothes. You have checked, and the back is only wood.
play: He is very tall, and he has your coat in his tummy. There is a crack behind him.

[spot behind_wardrobe]
hindsight: A gap left for the air to circulate. He thought of things like that.
school: A thin, dusty gap. You used to fit in there.
play: It is thin and dark, and it smells like trees. Things are safe here.

[spot post_box]
hindsight: A toy post box, screwed to the wall. He painted everything on it but the lettering. It
  has a real lock, which you would never force, since he made it.
doubt: A toy post box that Dad made and screwed to the wall. Nobody has thought about it for years,
  which makes it a good hiding place.
school: Dad made it and fixed it to the wall. It has a slot for flat things, and a little door with
  a keyhole. Nobody ever looks inside.
play: It lives on the wall and it eats paper. What goes in stays in, for ever and ever.

[spot keyhole]
keys: It has a tiny fish painted over it. The post box opens while its key is in here.

[spot door_frame]
truth: Your height on every birthday. He drew candles because he could not write the dates. At
  eleven the candles stop, and there is a small, effortful word: PIP.
hindsight: Your height on every birthday, in his pencil. The low marks have candles instead of
  dates. The high ones have your name. You never thought to wonder why.
doubt: Dad marks your height here every birthday. He used to draw candles instead of writing the
  date. These days he prints your name, very slowly, with his back to you.
school: Dad marks how tall you are here, every birthday. Other dads write the date. Yours draws the
  right number of candles.
play: Daddy stands you here and makes a line on top of your head. Then he draws candles. One, two,
  three.

[spot corner]
loose_board: Now that you know where to look, one board here is shorter than the rest. It is a loose
  board, cut so finely that the join barely shows.
school: Just a corner, with bare boards.
play: This is where the bear sleeps.

[spot under_board]
loose_board: A hollow between two joists, lined with cedar. On the bottom he has painted a full
  moon.

[thing stool]
hindsight: Three legs, no nails, and not a wobble in forty years.
school: A stool with three legs. If you climb on it, you can reach higher.
play: If you climb on it, you are big.

[thing trunk]
hindsight: A humped brown trunk, full of blankets and old tools. You had some other name for it
  once.
doubt: A humped brown trunk. It is ugly, and Dad won't hear of moving it.
school: It is brown, with a round lid. Mum says it is only blankets, but blankets don't clank.
play: He is big and brown, with a round back. Shh. He never wakes up.

[thing blue_book]
school: The big blue book that the Fox story came out of. Now you can read it for yourself.
play: Fox lives in here. You open it and look for him.

[thing fox]
hindsight: Pear wood, carved with a pocket knife. One ear has your tooth marks in it.
doubt: A wooden fox. You are much too old for it, and you would know at once if it was gone.
school: Dad carved him. He is looking up, as if he wants to know what happens next.
play: Daddy made him out of a tree. His ear tastes nice.

[thing key]
keys: A little key with a top shaped like a fish. It is the lost key of the post box.
play: It is cold and it has teeth on its tail. Big people would take it away.

[thing letter]
doubt: A typed letter to Dad, from the year you were three. It has been folded and unfolded until it
  is soft.
print: The squiggles have turned into a letter. It is to Dad, and some of the words are very long.
play: Daddy looked at it for a long, long time. Then Mummy said it to him, and he was sad. It is all
  squiggles.

[thing reader]
doubt: Your old school reader. There is a pencil dot under every word, and sawdust down the middle
  of every page.
school: You left it in your bag last night, so how did it get up on the shelf? There is a pencil dot
  under every word, and sawdust down the middle of every page. You didn't do that.

[thing gold_star]
truth: You ran home with this, and told him that now you could follow along while he read.
school: You got it last winter. You ran all the way home, and told Dad that now you could follow
  along while he read. He said that was grand.

[thing note]
handwriting: A note in quick, sloping handwriting. It fell out of Dad's pocket when you were eight.
school: It fell out of Dad's pocket. It is all joined up, and you can't do joined up yet.

[thing copybook]
hindsight: A green exercise book, filled to the last line in pencil. There is a form stapled inside
  the cover.
doubt: It isn't yours. It is full of huge, wobbly pencil letters, like a little kid's. There is a
  form stapled inside the cover, in some kind of jargon.

[thing postcard]
hindsight: A picture of the harbour, hardly faded. It has no stamp. The back is in pencil capitals,
  ruled underneath.

[thing last_page]
hindsight: One sheet, in pencil, rubbed out and rewritten until the paper has worn thin.
