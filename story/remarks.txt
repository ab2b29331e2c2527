# What's said in answer to commands. src/script.stet explains the format.

[help]
school: You can type things like these:
  | look, look at the desk, look under the bed
  | take the note, drop it, put it on the shelf, read it
  | climb on the stool, get down, go under the bed
  | open the post box
  | hands - what you are holding
  | where is the book - if you can't find it
  | think - put together what you have found
  | ask - call down the stairs
  | hint - if you are stuck
  | older, younger, be 3, be 8, be 15, be 44
  | quit

  Whatever is left lying about gets tidied away as the years go by. Hidden things stay.
play: You can say:
  | look, look at the bed, go in the cave
  | take the book, put it in the cave
  | climb on the step, get down
  | hands - what you have
  | where is the book - if you can't find it
  | think, ask Daddy
  | stuck - if you do not know what to do
  | bigger, smaller - to be big, and to come back
  | bye

  Big people take things away. If you hide a thing, it will still be there when you are big.

[welcome]
play: Say "look at the book". Say "bigger" to be big. Say "help" for more.

[goodbye]
hindsight: You pull the door to. The room will keep.
school: You turn off the light.
play: Bye bye, room.

[bounce]
doubt: You sit on the bed for a while. Nothing high is any nearer, so you get up again.
play: Bounce, bounce, bounce. But there is nothing to reach from here, so you get down.

[unlocked]
keys: The key turns, and the little door of the post box swings open.

[tidied]
school: Left lying about, and tidied away since then:

[too_hard]
doubt: Some of that might as well be in Latin. One day it may mean something, if it is still here.
school: You can't read all of that yet. If you hid it, you could try again when you are older.
play: When you are big, you will know what squiggles say. You could hide it for then.

[ask]
truth: "You could have told me," you say. But you can see that, in his way, he kept trying to.
hindsight: "Dad?" you say, to hear how it sounds. The house ticks.
suspicion: You get as far as the top of the stairs. Mum is singing along with the radio. You can't
  do it to her.
doubt: "Where does he actually go?" you shout. "That's for your father to say," Mum shouts back.
made_up: "Dad, who wrote Fox?" There is a long quiet in the kitchen. "Oh, nobody much," he says.
school: "Can we have Fox tonight?" you call down the stairs. "You're a big reader now, Pip," Dad
  calls back. "You don't need me for that."
play: "Daddy! More Fox!" "At night, Pip," he says, from a long way down.
