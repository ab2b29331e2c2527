// Rules 9 and 10: a close look at whatever a description mentions.
import ../details { Detail }
import ../names { owner_of }
import ../vocabulary { knows_word }

test "a close look makes its owner \"it\", unless that's the room" {
  var session = Session.new()
  expect session.after("look at the candles")
    == "Daddy draws them tall and thin, with a tiny sun on top."
  expect session.after("touch the dip") == "It is still a bit warm from Daddy."
  expect session.after("look at Daddy")
    == "He is a long way down, but the room still smells like him."
  expect session.after("look at it").starts_with("It is a boat.")
}

test "a detail can't be moved, climbed on or used as a place" {
  var session = Session.new()
  expect session.after("take the candles") == cannot_move
  expect session.after("put the paper on the candles") == not_a_place
  expect session.after("hands") == "Your hands are empty."
  expect session.after("be 8; look at the chair")
    == "Dad made it to fit you. Anyone with long legs would have to sit a long way back."
  expect session.after("climb on the chair")
    == "You can't climb on that. The stool is good for climbing."
  expect session.after("look under the chair") == no_hiding_place
  expect session.after("put the note on it") == "You put the loopy note on the desk."
}

test "a detail answers from when it's first mentioned, and not for a younger self" {
  var session = Session.new()
  expect session.after("look at the chair") == not_seen
  expect session.after("take the chair") == not_seen
  expect session.after("be 8; look at the boatyard")
    == "It is a long way off, but sometimes you think you can hear Dad in there."
  expect session.after("be 44; look at the boatyard")
    == "It closed the year after he retired. You still look for it first."
  expect session.after("be 3; look at the boatyard") == not_seen
}

test "a thing's detail needs the thing within reach, and teaches nothing" {
  var session = Session.new()
  expect session.after("be 8; look at the dots") == not_seen
  expect session.after("take the dots") == not_seen
  expect session.after("climb on the stool; look at the pencil dots")
    == "They go on right to the end. Not one word has been left out."
  expect session.after("think") == "Why did Dad stop the story?"
  expect session.after("take it") == "You take your red reading book."
  expect session.after("read it; think").contains("Someone went through your reading book")
}

test "a close look changes with the truth, and the moon needs the hollow noticed and uncovered" {
  expect after("be 44; move the trunk; look at the moon") == not_seen

  var session = Session.new()
  expect session.after("{up_to_the_finale}; look at the candles")
    == "Each one is drawn as carefully as a dovetail. He never once got the number wrong."
  expect session.after("think; look at the candles")
    == "He could not write the date, so he gave you the birthday."
  expect session.after("look at the moon") == not_seen
  expect session.after("move the trunk; look at the moon")
    == "He painted it three times over, knowing that nobody might ever see it."
  expect session.after("be 3; look at the candles")
    == "Daddy draws them tall and thin, with a tiny sun on top."
}

test "a detail answers just while its owner would be described, and nothing but \"it\" changes" {
  set_time_limit(120s)
  start = each(starts_with_every_detail())
  mind = start.game.mind
  for detail in Detail.all.filter(detail => mind.knows(detail.since)) {
    name = Target.detail(detail).name(mind)
    answers = start.describes_owner_of(detail)
    var noted = copy start
    if answers and owner_of(detail) is some(owner) { noted.recent.note(owner) }

    // Whatever has been the last thing has been found.
    if answers and detail.owner is :thing(thing) { noted.finds.add(mind.age, thing) }
    for wording in looking_lines {
      if detail == :little_door and wording == "open NAME" { continue }
      var session = copy start
      line = wording.replace("NAME", name)
      expected: Text = if answers { close_look(mind, detail) } else { not_seen }
      expect (line, session.answer(line)) == (line, expected)
      expect session == noted
    }

    for (wording, refusal) in refused_lines {
      if detail == :wardrobe_top and refusal == not_a_place { continue }
      var session = copy start
      line = wording.replace("NAME", name)
      expected = if answers { refusal[..] } else { not_seen }
      expect (line, session.answer(line).first_bytes(expected.size)) == (line, expected)
      expect session == start
    }
  }
}

test "a close look into a gap doesn't take me in" {
  expect after("be 8; climb; look at the dust; look").ends_with("You are up on the stool.")
}

test "Dad and Mum are there at every age, by the names that I have for them" {
  age = each(Age.all)
  (name, early_name) = each(("Dad", "Daddy"), ("Mum", "Mummy"))
  answer = after("be {age.years}; look at {early_name}")
  expect answer != not_seen
  expect after("be {age.years}; look at {name}")
    == if age == :toddler { unlearned } else { answer[..] }
}

test "I can look at the toast that Mummy is making" {
  var session = Session.new()
  expect session.after("look at mummy").contains("making toast")
  expect session.after("look at the toast")
    == "It is a long way down, but it smells nice. It is for you."
  expect session.after("take the toast") == cannot_move
}

test "a name that fits both a place and a detail means the place" {
  var session = Session.new()
  expect session.after("be 15; look at the marks").starts_with("Dad marks your height here")
  expect session.after("look at the finger marks")
    == "They are much too big to be yours, and too high to be Mum's."
  expect session.after("look behind it").starts_with("A thin, dusty gap.")
}

test "\"the fish\" is the key while I can reach it, and otherwise the painted one" {
  expect after("be 8; look at the fish").starts_with("It is gold")
  expect after("{holding_the_key}; look at the fish").starts_with("A little key")
  expect after("{holding_the_key}; look at the tiny fish").starts_with("It is gold")
  expect after("{holding_the_key}; put the fish in the keyhole; take the fish from the keyhole")
    == "You take the fish key."
}

test "no name of a thing or a spot ever means a detail" {
  for start in starts_with_every_detail() {
    for name in Target.things_and_spots()
        .flat_map(target => target.names().map(phrase => phrase.1)) {
      command = start.understand("look at {name}") catch _ { continue }
      expect command is not :examine(:detail(_))
    }
  }
}

test "each noun for a detail leads to it, once its owner is \"it\"" {
  for start in starts_with_every_detail() {
    mind = start.game.mind
    for detail in Detail.all.filter(detail => start.game.shows(detail)) {
      var session = copy start
      session.recent = Recent()
      session.recent.note(:detail(detail))
      for noun in detail.nouns.words().filter(noun => knows_word(mind.age, noun)) {
        command = session.understand("look at the {noun}") catch Question(question) {
          expect detail.owner == :room and question.choices.last() == :detail(detail)
          continue
        }

        // A thing or a spot has first claim on a name.
        if command is :examine(:detail(meant)) { expect meant == detail }
      }
    }
  }
}

const two_sawdusts =
  "put the fish in the cave; be 8; open the box; climb; put the red book in the box; be 15"

const which_sawdust = "Which one: the sawdust in the school reader or the sawdust in the rug?"

test "a name that fits two details means the one of \"it\", or else I'm asked" {
  var session = Session.new()
  expect session.after("{two_sawdusts}; look at the sawdust") == which_sawdust
  expect session.after("rug") == close_look_at_rug_sawdust
  expect session.after("read the reader; look at the sawdust")
    == "It is pressed right down into the middle, as if someone had the book open for a long time."
  expect session.after("look at the sawdust in the rug") == close_look_at_rug_sawdust
  expect session.after("read the reader; look at the bed; look at the sawdust") == which_sawdust
  expect session.after("the one in the sea") == close_look_at_rug_sawdust
}

test "a detail's full name can be typed in the middle of a line, or finished by a short answer" {
  line = each(
    "move NAME",
    "drop NAME",
    "put NAME on the desk",
    "post NAME in the box",
    "take NAME from the rug",
  )
  expect after("{two_sawdusts}; {line.replace("NAME", "the sawdust in the rug")}") == cannot_move
  expect after("{two_sawdusts}; put the sawdust on the desk") == which_sawdust
  expect after("{two_sawdusts}; put the sawdust on the desk; reader") == cannot_move
  expect after("{two_sawdusts}; use the sawdust on the desk; rug") == close_look_at_rug_sawdust
  expect after("{two_sawdusts}; read the reader; use the sawdust in the rug")
    == close_look_at_rug_sawdust
}

test "\"the back\" and \"the top\" can be details, but not in \"go back\" or \"on top\"" {
  expect after("look at the back").starts_with("You pat it")
  expect after("look at his round back").starts_with("You pat it")
  expect after("take the back") == cannot_move
  expect after("look at the top") == not_seen
  expect after("be 8; look under the back; wardrobe") == after("be 8; look under the desk")
  for line in ["go back", "look back", "climb back up", "put the stool on top", "take it back"] {
    expect after("be 15; {line}") == say_what
  }

  expect after("go back under the bed") == after("go under the bed")
  expect after("be 15; look at the back of the wardrobe") == after("be 15; look at the wardrobe")
}

test "the wardrobe's top is a detail, but it holds things" {
  expect after("be 15; climb; take the green book; put it on the top")
    == "You put the green exercise book on top of the wardrobe. It will be safe there."
}

// Read off the descriptions by hand, and worded as they word it.
table mentioned_at(age: Age) -> Str {
  :toddler  => """
    the sun on the floor; Daddy; Mummy; a dip at the end; the end; four legs; your coat in his tummy
    his tummy; the wall; a line; your head; candles; a tiny sun; a round back; a tree; his ear
    teeth on its tail; its tail; your chin; your knees; your feet
    """
  :child    => """
    the rain; Dad; old shirts; the chair; the boatyard; a bit of the river; your books
    school clothes; the back; wood; the dust; a little door with a keyhole; a tiny fish; bare boards
    three legs; a round lid; blankets; every page; a top shaped like a fish; very long words
    your bag; a pencil dot under every word; sawdust down the middle of every page; Dad's pocket
    """
  :teenager => """
    a clean shirt; Mum; the radio; the rags; rows of letters; a pencil; the wood; men; the ceiling
    the top; finger marks along the edge; the edge; the screws; your name; the hump; the folds
    quick, sloping handwriting; huge, wobbly pencil letters; the staples; the cover; jargon; pages
    """
  :adult    => """
    the house; a small back bedroom; pale oblongs; the posters; a path from the door to the desk
    the worn places; ash; the dovetails; a few inches of dust; the drawer; the flats; one plank
    the lettering; his pencil; the low marks; the high ones; a small, effortful word; the join
    two joists; cedar; the bottom; a full moon; old tools; pear wood; a pocket knife; one ear
    your tooth marks; the last line; the box for the pupil's name; the box for age; the harbour
    a picture of the harbour; pencil capitals; one sheet; the mistakes
    """
}

test "I can look at whatever a description mentions, in its own words" {
  age = each(Age.all)
  starts = starts_with_every_detail().filter(start => start.game.age() == age)
  phrases = mentioned_at(age).lines().flat_map(line => line.split(';').list())
  unanswered = phrases.filter(phrase => {
    not starts.any(start => {
      (start.understand("look at {phrase}") is :examine(:detail(_))) catch failure {
        failure is Question(question) and question.choices.all(choice => choice is :detail(_))
      }
    })
  })

  expect unanswered == []
}

test "the tests reach each detail at each age, but for the blue book, which nobody can hand on" {
  starts = starts_with_every_detail()
  var unreached = Set<Text>()
  for detail in Detail.all {
    for age in Age.all.filter(age => not age.is_before(detail.since.earliest)) {
      if not starts.any(start => start.game.age() == age and start.game.shows(detail)) {
        unreached.add("{age.years}: {detail.owner}")
      }
    }
  }

  expect unreached.keys() == ["15: thing(blue_book)", "44: thing(blue_book)"]
}
