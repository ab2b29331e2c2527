# A close look at each detail of src/details.stet. src/script.stet explains the format.
#
# Each is one to three sentences, and there's one for each age from the detail's first. It can't
# know where a thing is now, or whether the post box is open, and whatever it mentions has to answer
# too.

[detail stool_legs]
hindsight: They are splayed just enough, and wedged so that your weight only makes them tighter. He
  never explained that, and you never fell.
doubt: You have been tipping back on two of them for years. They have never so much as creaked.
school: Dad says that three is better than four, because three can't wobble. You have tried, and he
  is right.

[detail lid]
hindsight: He steamed it into that curve, as he would have for a boat. It still shuts with a small
  sigh.
doubt: It is too round to put anything on. You suspect that this is the point.
school: Whatever you put on it slides off. You can only get it up a tiny bit, and then it bites.

[detail blankets]
hindsight: They are folded in three, the way that Mum did everything. They were only ever there to
  keep the tools dry.
doubt: They are being kept for visitors. Nobody ever comes to stay.
school: You can just feel one, under the lid. It is the kind that itches, and it does not clank at
  all.

[detail tools]
truth: None of them ever asked him to read anything. No wonder that he took such care of them.
hindsight: So that is what clanked. He oiled every one before he put it away.

[detail round_back]
hindsight: You run a hand over it, and catch yourself doing it gently. Something in you still
  expects it to be warm.
doubt: It is only a lid. You have never once sat on it, all the same.
school: It turned out to be the lid. You still go quiet when you walk by.
play: You pat it, but just a little. You think it goes up and down.

[detail book_squiggles]
truth: You remember how they looked at three. They looked the same to him, and he never let it slow
  Fox down.
hindsight: They have been plain English for most of your life. You can't make them be squiggles
  again, however you squint.
doubt: They are just print now. You almost miss not knowing.
school: They have stopped being squiggles, now that you can read. You liked some of them better
  before.
play: They are little and black, and there are lots and lots. They do not move, but you think they
  want to.

[detail book_pages]
truth: They are worn evenly, all the way through. He took care to turn one about as often as a
  reader would.
hindsight: They have gone soft with turning, every one. You would not have thought that such a book
  could be so loved.
doubt: They smell of Dad's work. Every one has been turned hundreds of times.
school: They are thick and soft, and they smell like Dad. You know just how they sound when he turns
  them.

[detail ear]
hindsight: One is a good deal shorter than the other. He offered to even them up, and you wouldn't
  let him.
doubt: One of them is chewed. You can't think who would have done that.
school: One ear is not as sharp as the other. You don't suck it any more, unless you are ill.
play: It is a bit wet. He does not mind.

[detail tree]
hindsight: It came down in a gale, the year before you were born. This is all that is left, and it
  is the best part.
doubt: It blew down years ago. Dad can't see anything go to waste.
school: It was only a bit of a tree, really. Dad says that Fox was in there all along.
play: It is all Little Fox now. He still smells of it.

[detail pear_wood]
hindsight: It has darkened to just the red of a fox. He must have known that it would, in forty
  years or so.

[detail knife]
hindsight: It went everywhere with him, and it has gone with him now. You can still follow where it
  went, stroke by stroke.

[detail tooth_marks]
hindsight: They are very small and very determined. He could have sanded them out, and he waxed over
  them instead.

[detail teeth]
hindsight: He filed them by hand, and they are still sharp. There is no other set like them
  anywhere.
doubt: There are three, all different. You run your thumb over them when you are meant to be
  working.
school: They are the part that works the lock. You used to think that they could bite.
play: They are little, and they do not bite. You put a finger on them to see.

[detail tail]
hindsight: It is as straight as the day that he made it. It was made to last far longer than any toy
  needs to.
doubt: It is just the end that goes in. It does look a bit like a tail.
school: It is really the end that goes in the keyhole. No wonder it could never swim.
play: It is long and thin, and it will not wag. You think the fish is sleeping.

[detail key_top]
hindsight: It sits exactly under your thumb. He must have measured a much smaller one, and allowed
  for growth.
doubt: Anyone else would have made it plain. It must have taken him longer than the lock.
school: It is flat and cold, and just right for turning. It always looks a bit surprised.

[detail letter_words]
truth: He would have had to carry it home and wait for Mum. It could have been the sack, for all
  that he could tell.
hindsight: They are what people use when they mean well and are a little hurt. You have written a
  few yourself.
doubt: They aren't so long now. They are very polite, and they take ages to get to the point.
school: You can do the start of most of them. Then they go on without you.

[detail folds]
truth: He kept opening it, as though one day it might have changed. You suppose that one day it had.
hindsight: They are almost worn through. You open them as gently as you can.
doubt: They have gone furry. Nobody does that to something that they don't care about.

[detail dots]
truth: Each one is a place where he stopped, and worked it out, and went on. There are hundreds, and
  he did them after a full day's work.
hindsight: They have faded to silver. Toward the end they get lighter, as though it had begun to go
  more easily.
doubt: Some have been gone over three or four times. You always meant to ask about them.
school: They go on right to the end. Not one word has been left out.

[detail reader_sawdust]
truth: It fell from him as he bent over the words. He can't have stopped to change after work.
hindsight: It has been shut in there for thirty-six years, and it still smells faintly of oak.
doubt: It is pressed right down into the middle, as if someone had the book open for a long time.
school: It is soft and yellow, and it makes you sneeze. It wasn't there when the book came home from
  school.

[detail reader_words]
truth: They were the first that he ever read. He had Fox in his head, and he had to make do with
  Ben.
hindsight: They are all very short. You had forgotten that they were ever hard.
doubt: They are huge, and there are only about twenty different ones. You still know them by heart.
school: They are big and black and easy. You can do them without your finger now.

[detail reader_pages]
truth: There is not a crease or a smear on any of them. He must have washed his hands first, since
  it was yours.
hindsight: They lie quite flat, wherever you open it. It has been read far more than it deserves.
doubt: There are only sixteen. You never gave it back, and the school never asked.
school: They stay open by themselves now. They didn't when you got it.

[detail bag]
truth: He must have eased it open in the dark, a yard from your head. You never once woke.
hindsight: It fell to pieces long ago. You can still smell the inside of it.
doubt: It fell apart years ago. You have another now, and you keep it where you can see it.
school: It is downstairs, drying. You did it up last night, you know you did.

[detail pocket]
truth: He must have got it out on the bus and in his dinner hour, and worked at it. That is how it
  came to fall.
hindsight: You went through all of his in March. There was not a scrap of writing in any of them.
doubt: He pats it before he goes out, these days. You don't think that he has dropped anything
  since.
school: It is downstairs, with the rest of Dad. You never knew him keep a note in it before.

[detail handwriting]
lessons: It is quick, but she has taken care to be clear. She meant it to be hard, and not too hard.
hindsight: It belongs to somebody who wrote all day, and liked it. It has hardly faded.
doubt: It leans forward, as if it can't wait to see him. You don't like it.
school: It goes round and round and never stops for breath. You can't even find where to start.

[detail wobbly_letters]
truth: He could cut a curve by eye to within a hair. And he sat and made these, and let somebody see
  them.
hindsight: They are smaller by the end, and stand up by themselves. None of them has been hurried.
doubt: They are pressed so hard that you can feel them from the other side. Some face the wrong way,
  and have been done again.

[detail cover]
truth: He never put his name on it. By the time that he could have, he was hiding it from you.
hindsight: It has faded almost to grey. It is curved a little, from being carried inside something.
doubt: It is the same kind that you had in the infants. Nobody has put whose it is.

[detail staples]
hindsight: They have rusted, and held. Somebody wanted that form kept with the work.
doubt: There are two, very straight. Whoever put them in does it a lot.

[detail jargon]
truth: Not one of those words says that he was clever, or that he was frightened. There was no box
  for either.
hindsight: They are cold words, for the most part. You have the feeling that whoever wrote them was
  not.
doubt: It looks like something from the doctor's. You try saying it aloud, and that doesn't help.

[detail copybook_pages]
truth: Not one has been torn out. He kept the bad ones too, as he would have kept an offcut.
hindsight: There is not an inch wasted on any of them. It must have taken years.
doubt: They are all the same, over and over. You would have given up by the second one.

[detail your_name]
truth: He did the rest because he was told to. This one he did for himself.
hindsight: It is the best made thing on every page. It has had the most practice.
doubt: It is there more often than anything else. It makes you go cold all over.

[detail unfinished_letter]
truth: He could spell it long before he could think how to go on. You know the feeling.
hindsight: It never gets past the second word. There is always plenty of room left for the rest.
doubt: It gets as far as your name, and stops. You want to know what comes next, and you don't.

[detail last_line]
hindsight: It is as careful as the first. There is no sign that anybody thought they had finished.

[detail boxes]
truth: He was three years younger than you are now. You try to imagine walking into that room.
hindsight: Whoever left the one empty could have left the other too. Perhaps they thought that 41
  was something to be proud of.

[detail picture]
hindsight: It is the view that they sold in every shop, with the sky too blue. He must have gone in
  specially.

[detail harbour]
hindsight: It is just as it was when you were small, with the tide in. He could have told you who
  built everything afloat.

[detail capitals]
truth: There is not a wobble in them. You know now what that cost.
hindsight: Each one stands a little apart, like something that has been built. You would not have
  known them for his.

[detail ruled_lines]
hindsight: They are very faint, and perfectly even. He marked out the job before he began, as he
  always did.

[detail postcard_back]
hindsight: There is no address on it. He knew where you would come, sooner or later.

[detail sheet]
hindsight: You can see the light through it. He could have taken a fresh one, but he never gave up
  on a piece once he had started.

[detail page_pencil]
truth: It lies lightly, all the way down. Somewhere along the way, he had stopped having to press.
hindsight: It is soft and grey, and would come off on your thumb. You are careful where you hold it.

[detail mistakes]
truth: They are only a roughness now. You would have liked to have those too.
hindsight: They are only a roughness now, thickest toward the end. He went on until he had it right.

[detail rug_sawdust]
truth: He brought it up from work with him, every time that he came to practise. You used to
  complain about it.
hindsight: You have beaten the rug twice, and there is still some in it. You have decided to stop
  trying.
doubt: There is more of it by the desk than anywhere else.

[detail shirts]
hindsight: You can still tell which were his. It is the only thing of Mum's making in the room, and
  it has outlasted them both.
doubt: Mum cut them up the winter before you were born. Dad has only ever worn one colour.
school: They were all Dad's. If you lie down and sniff hard, you can still tell.

[detail path]
truth: It was his way to school, and it is three strides long. You walked over it every day.
hindsight: You try it, and have to stretch. Whoever wore it always knew just where he was going.

[detail dip]
hindsight: It never did come out. You sit beside it, and not in it.
doubt: It is still there, though he says good night from the door now. You sleep with your feet in
  it.
school: It is not as deep as it was. He doesn't stay long enough now to make it warm.
play: It is still a bit warm from Daddy.

[detail bed_end]
truth: He went on coming to sit here with nothing to say. You thought that he had lost interest.
hindsight: It is rubbed darker than the rest. You could find it with your eyes shut.
doubt: It gets nearer every year. Dad has offered to move it, and you said not to bother.
school: It is where Dad sits. You keep your feet pulled up, in case he wants to stay.
play: This is where the boat stops. Then it is all sea.

[detail bed_wall]
hindsight: There is nothing straight about it. He cut the bed to follow it so closely that you can't
  get a fingernail in.
doubt: You spend a lot of time staring at it. If you put your head against it, you can hear Mum and
  Dad not talking.

[detail ash]
hindsight: It was white when it was new, and it has gone the colour of honey. He said that it would
  bend a long way before it broke.

[detail dovetails]
truth: Every one is cut by eye, and no two differ. You had been calling it a hobby, when it was his
  handwriting.
hindsight: They are as tight as the day he cut them. Most are where nobody would ever look.

[detail bed_dust]
hindsight: It lies as smooth as snow. Nobody has been through since you were small.

[detail chair]
truth: He could have made himself a bigger one in an afternoon. But then you would have asked what
  it was for.
hindsight: It is absurdly small, and far more worn than one child could account for.
doubt: You outgrew it years ago, but Dad won't hear of getting rid of it. He has had to mend it
  twice, and you hardly sit in it.
school: Dad made it to fit you. Anyone with long legs would have to sit a long way back.

[detail desk_legs]
hindsight: They are too short for anyone in the house, and have been for thirty years. He never
  suggested that it could go.
doubt: They are too short now. You have to sit sideways, like a visitor.
school: You kick the left one when you are thinking. It doesn't seem to mind.
play: They stand very still. You think they walk at night.

[detail dents]
truth: It is A to Z, again and again. He bore down on it as he would on any job that wouldn't give.
hindsight: They have got deeper since you left home. They have also got smaller, and straighter.
doubt: They go over each other so many times that you can't make out any of it. It must have made
  somebody's hand ache.

[detail desk_wood]
hindsight: It is only pine, and takes every impression. He could have planed it smooth in ten
  minutes, and he never did.
doubt: It is soft, and it remembers everything. Dad would go mad if you treated it like that, but he
  hasn't said a thing.

[detail drawer]
truth: It is empty, and polished where he sat against it. Nothing else that he made was ever allowed
  to be the wrong size.

[detail boatyard]
hindsight: It closed the year after he retired. You still look for it first.
doubt: It looks smaller every year. He is always the first one in, and you can't think what he has
  to show for it.
school: It is a long way off, but sometimes you think you can hear Dad in there.

[detail sill_sun]
hindsight: It still calls every morning. It has been the only one to, since March.
doubt: It comes in at some stupid hour, and wakes you up. By this time of day it has gone round the
  other side.
school: It hasn't come today. Dad says it is still there, only not saying anything.
play: It sits up there and looks at you. When you have had your toast, it goes away.

[detail river]
hindsight: There is less of it to be seen now, between the flats. It is still going about its
  business.
doubt: It is brown, and it is leaving. You know how it feels.
school: It is grey today, and full of rain. Everything that Dad builds goes away down it.

[detail men]
truth: Some of them must have known. You think of all the forms that got filled in for him, and
  nothing said.
hindsight: They are old themselves now. They all came in March, and each one told you that Dad was
  the best he ever saw.
doubt: They are too far off to tell apart. They still come and ask him how to do things.

[detail flats]
hindsight: They are called Shipwright's Quay. He watched them go up, and said only that they
  wouldn't float.

[detail books]
truth: He dusted them every week, and always put them back in the same order. He must have done it
  by colour, at first.
hindsight: You boxed them up this morning. It had never struck you that there were none downstairs.
doubt: Most of yours live at school now. Dad always asks what they are about, and then really
  listens.
school: You haven't got many yet, but Dad has left room for lots. He made it long on purpose.

[detail plank]
hindsight: It is oak, and good enough for a boat. It has not sagged by a hair.

[detail finger_marks]
truth: They are his, from reaching up, day after day. He chose the one place that he thought you
  would never grow into.
hindsight: They have darkened with the years, from being made over and over. You hold up your own
  hand, and it is still too small.
doubt: They are much too big to be yours, and too high to be Mum's.

[detail coat]
hindsight: It went to a cousin forty years ago. You can still feel Mum doing it up under your chin.
doubt: It was given away years ago. You don't wear one now, whatever Mum says.
school: That one got too small, and Mum gave it away. You cried, but you were only little.
play: It is red, and it is for going out. He gives it back if Mummy asks.

[detail tummy]
hindsight: It is empty, and it booms a little when you knock. You feel that you ought to have left
  him something.
doubt: It is just the inside of a wardrobe. You can't believe that you used to say sorry to it.
school: It is only the inside, where the clothes go. You still shut it at night.
play: It is big and dark in there. You knock, and he says boom.

[detail clothes]
hindsight: They are long gone. Mum sewed your name into every one, as though you might forget it.
doubt: They are bigger now, and just as grey. You wear them as wrongly as the rules allow.
school: They are grey and they itch. Mum gets them too big, so that you can grow.

[detail ceiling]
hindsight: It is much lower than you remember. You did most of your growing up looking at it.
doubt: You know every bit of it. It has not helped with the revising.

[detail edge]
hindsight: He rounded it off, even up there, where no child could ever have bumped into it.
doubt: It is rubbed shiny, just where the marks are. Things don't get like that from being touched
  once.

[detail wardrobe_wall]
hindsight: It is still the yellow that it was when you were three. Nobody could get in to paint it.

[detail wardrobe_back]
hindsight: It is finished as finely as the rest. You give it a push, for old times' sake.
doubt: It is still only wood. You haven't checked for at least a year.
school: You have pushed every bit of it, and knocked. Dad makes things much too well for them to go
  anywhere.

[detail wardrobe_top]
hindsight: It is still over your head. You never did get as tall as he was.
doubt: You can't see onto it from anywhere in the room. Nor can Mum, which is why it gets away with
  it.

[detail gap_dust]
hindsight: Some of it must be as old as you are. It can go with the house.
doubt: It has been piling up ever since you stopped cleaning it with your tummy.
school: It is grey and soft. It used to come out on you, and Mum always knew where you had been.

[detail box_wall]
hindsight: It is scuffed, low down, where you used to stand and wait for an answer.
doubt: It will have to come down before the post box does. Dad doesn't do things by halves.
school: Dad knocked all over it first, to find the strong part. He let you listen too.
play: It is cold, and it goes up and up. It holds the red mouth so it can't get away.

[detail little_door]
hindsight: It still hangs perfectly true. He took as much trouble over it as over any door in the
  house.
doubt: It is about the size of your hand. He made it work properly, because he can't make anything
  that doesn't.
school: When it is shut, it fits so well that you can't get a finger round it. It only listens to
  the lock.

[detail screws]
hindsight: They are brass, and have never been out. You decide that the buyers can have this too.
doubt: There are four, all turned to point the same way. He says that you can always tell.

[detail lettering]
truth: He left room for it, exactly the right amount. He must have thought that he might get to it
  one day.
hindsight: The paint is three coats deep, with a neat blank where the lettering should go. It isn't
  like him to leave a job unfinished.

[detail painted_fish]
hindsight: It is no longer than your thumbnail, and it looks about to dart off. He did it so that
  you would know which key, without being told.
doubt: It is really well done, for something so small. You never saw him paint anything else for
  fun.
keys: It is gold, and it is swimming down to the keyhole. It is so you know which key.

[detail candles]
truth: He could not write the date, so he gave you the birthday.
hindsight: Each one is drawn as carefully as a dovetail. He never once got the number wrong.
doubt: They stop at eleven. You said that you were too old for them, and then you minded.
school: The last eight are all just the same size. He takes ages over them, and you have to keep
  still.
play: Daddy draws them tall and thin, with a tiny sun on top.

[detail line]
hindsight: The lowest is barely above your knees. Each is dead level, and he never needed two tries.
doubt: The last two are almost touching. He looked at them for a while, and said that was about
  that, then.
school: Last year's comes up to your chin. You tried standing tall for this one, but Dad can always
  tell.
play: That is how big you are. You are a bit more than that now.

[detail tiny_sun]
hindsight: Every candle has one, and they all lean the same way. He drew them just as you were about
  to blow.
doubt: They are flames, obviously. You still think of them as suns.
school: You know now that it is a flame. There is one for every candle, and he never lets one go
  out.
play: It is not hot. You blow and blow, but it stays.

[detail printed_name]
truth: It gets a little steadier each year. Yours was not the only growing that was being measured
  here.
hindsight: It is the same every year, and yet no two are alike. The last is almost elegant.
doubt: It is only Pip, and it takes him about a minute. He holds his breath the whole time.

[detail door_pencil]
hindsight: It was the flat kind, from work, and he was never without it. It has not smudged in all
  this time.

[detail low_marks]
hindsight: You have to kneel to see them properly. So must he have, to make them.

[detail high_marks]
hindsight: They crowd together, and stop at eighteen. You put up with the last few, and wish now
  that you had stood straighter.

[detail first_word]
truth: He had been at it for three years by then. Of all the words that he had, this is the one that
  he let you see.

[detail boards]
loose_board: They are all of a width, and all but one run right to the wall. He matched the short
  one so well that you lived beside it for eighteen years.
hindsight: He laid them himself. In all these years, you have never heard them creak.
doubt: They are freezing in the mornings. You have asked for something to go over them, and Dad said
  that they were fine as they were.
school: They are cold, and good for sliding on. Dad put them down before you were born.

[detail join]
loose_board: You find it with your fingertips, and lose it again when you look. It may be the best
  work that he ever did.

[detail moon]
loose_board: He painted it three times over, knowing that nobody might ever see it.

[detail joists]
loose_board: They are rough and dark, and older than anything else in the room. He fitted his work
  between them without taking a shaving off either.

[detail cedar]
loose_board: The smell comes up as fresh as if it were cut yesterday. It is what you use for
  something that may have a long wait.

[detail bottom]
loose_board: It is painted a deep blue, all round the moon. You would know that sea anywhere.

[detail dad]
truth: You thought that he had left nothing to explain him. He is all over this room, and you have
  only just learned to read him.
hindsight: You keep thinking that you hear him downstairs. He was a quiet man, and the house is not
  much quieter without him.
suspicion: He is out, and you think you know who with. When you try to picture him, he won't look at
  you.
doubt: He won't be back until nine. He will come in looking tired and pleased, and ask about your
  day before you can ask about his.
school: He is downstairs, being quiet. He is quiet a lot since last winter.
play: He is a long way down, but the room still smells like him.

[detail mum]
truth: She read him everything that came to the house, and made it sound like gossip. It can't have
  been easy, being the one who knew.
hindsight: She went first, and without any fuss. You had meant to ask her, when there was a good
  moment.
suspicion: She is downstairs, and she is singing. You can't tell if she doesn't know, or doesn't
  mind.
doubt: She is downstairs with the radio. She always seems happy on Tuesdays, which makes it worse.
school: She is downstairs, and she says you are not to be under her feet. When you ask about Fox,
  she finds something to wash.
play: She is a long way down, making toast. If you call, she will come.

[detail toast]
hindsight: Nobody has made any here since March. You still expect to smell it in the mornings.
doubt: You make your own now, and it is never as good. You would not tell Mum that.
school: You had it ages ago. Mum says there is no more until morning.
play: It is a long way down, but it smells nice. It is for you.

[detail sun]
hindsight: It is low now, and has almost left the room. You had meant to be finished before it went.
doubt: It has gone off the floor for today. Everyone else is out in it.
school: There is none on the floor today. You know just where it would be.
play: It is warm on your feet. You can't pick it up.

[detail body]
hindsight: You are dusty all over, and your knees hurt. You have his hands, without the skill.
doubt: None of you seems to match the rest. Mum says that it will sort itself out.
school: You are all there, and mostly clean. Your knees are never clean.
play: That is you. It all comes with you when you go.

[detail rain]
hindsight: It is dry today, which is good for the move. You always remember this room with it
  raining.
doubt: There is none today, just when you could do with it. It would make staying in easier.
school: It runs down the window. You pick a drop to win, and it doesn't.

[detail shirt]
truth: He ironed it himself, every week. He was not going to be ashamed of anything that he could
  help.
hindsight: He kept one for Tuesdays to the end. You gave it away with the others, and then wished
  that you hadn't.
doubt: It has gone out, with him in it. He irons it himself, and he doesn't do that for Mum.

[detail radio]
truth: She never could tell a lie. So she turned it up, for seven years and more, and kept her
  promise.
hindsight: It went with the kitchen things. He had never moved it off her station.
doubt: You can hear it through the floor. It gets louder whenever you ask a good question.

[detail house]
hindsight: It sounds bigger with nothing in it. The buyers have a little one, who has already asked
  for this room.

[detail oblongs]
hindsight: You can name every poster from the shape that it left. He kept them up for twenty-six
  years, and can't have liked one.

[detail bedroom]
truth: You thought that it was only where you slept. He had been writing to you the whole time.
hindsight: It is three strides by four. You can't think how it all fitted in.
