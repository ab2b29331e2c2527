// Rules 2 and 3: moving things and myself, and how those commands can be worded.

test "refusals give the measurement that's in the way" {
  expect after("take step") == "The step is too heavy for you."
  expect after("take fox") == sill_too_high
  expect after("be 15; put stool under bed") == "You are too big to get in the space under the bed."
  expect after("put book in crack") == "The Fox book will not go in the crack."
}

test "the stool helps until I get down, or leave for another age" {
  expect after("climb; take fox") == "You take Little Fox."
  expect after("climb; get down; take fox") == sill_too_high
  expect after("climb; bigger; smaller; take fox") == sill_too_high
}

test "to climb on a stool that I'm holding, I put it down" {
  expect after("be 8; take stool; climb; take red book") == "You take your red reading book."
}

test "a dropped thing stays in the nook that I'm in" {
  expect after("take paper; go in crack; drop it")
    == "You put the squiggle paper in the crack. It will be safe there."
}

test "I can't take a thing into a gap that it won't go in" {
  expect not after("be 8; take stool; go under bed; look").contains("You are in your den")
  expect after("be 8; take stool; go under bed; drop it") == "You put the stool on the rug."
  expect after("take book; look in crack; drop it") == "You put the Fox book on the rug."
}

test "I can still look into such a gap, and take in what does fit" {
  expect after("take book; look in crack")
    .ends_with("You can't get in with the Fox book. In the crack: the shiny fish.")
  expect after("take book; go in cave; look").contains("You are in the cave")
}

test "after a bounce on the bed, I'm on the floor" {
  expect after("climb; climb on bed").ends_with("so you get down.")
  expect after("climb; climb on bed; take fox").ends_with("It is too high.")
  expect after("take paper; go in cave; climb on bed; drop it")
    == "You put the squiggle paper on the rug."
}

test "I'm wherever the narrator says that I've gone" {
  set_time_limit(120s)
  var start = Session.new()
  _ = start.after("be {each(Age.all).years}; {each("look", "climb", "go in cave", "go in crack")}")
  for line in every_line().filter(line => line != "help") {
    var session = copy start
    answer = session.answer(line)
    stance = session.game.stance
    if ["you get down", "you get up", "You are on the rug"].any(said => answer.contains(said)) {
      expect stance == :on_floor
    } else if answer.contains("You climb on") {
      expect stance == :on_stool
    } else if answer.contains("You crawl right in") or answer.contains("You can just squeeze in") {
      expect stance is :inside(nook)
        and answer.contains(at_spot(session.game.mind, nook).trim_prefix("in "))
    } else if session.game.timeline == start.game.timeline {
      expect stance == start.game.stance
    }
  }
}

test "the key opens the post box" {
  expect after("post paper; hide fish in cave; be 8; open box")
    .ends_with("swings open. In the post box: the typed letter.")
  expect after("be 8; open box").contains("The post box is locked.")
}

test "a glance shows the key in the keyhole" {
  expect after("hide fish in cave; be 8; open box; look").contains("In the keyhole: the fish key.")
}

test "the little door opens with the key" {
  var session = Session.new()
  expect session.after("put the fish in the cave; be 8; take the little key")
    == "You take the fish key."
  expect session.after("open the little door") == swings_open
  expect session.after("put the note in it")
    == "You put the loopy note in the post box. It will be safe there."
  expect session.after("open the door").starts_with("Dad marks how tall you are here")
}

test "the little door isn't there at three, and is locked without the key" {
  var session = Session.new()
  expect session.after("open the little door") == not_seen
  expect session.after("be 8; open the little door")
    .ends_with("The post box is locked. Only flat things will go through the slot.")
  expect session.after("be 3; put the fish in the cave; be 8; unlock the little door with the key")
    == swings_open
  expect session.after("take the key") == "You take the fish key."
  expect session.after("use the key on the little door") == swings_open
}

test "the close look at the little door is true whether it's open or shut" {
  expect after("{holding_the_key}; {each("look", "open the box")}; look at the little door")
    == "When it is shut, it fits so well that you can't get a finger round it. It only listens to the lock."
}

const opening_lines = [
  "open NAME",
  "unlock NAME",
  "open up NAME",
  "open NAME with the key",
  "unlock NAME with the fish",
  "open NAME with it",
  "open NAME with the stool",
  "use the key on NAME",
  "use the fish on NAME",
  "use it on NAME",
  "turn the key in NAME",
]

test "opening the little door does just what opening the post box does, with the key or without" {
  set_time_limit(120s)
  name = each("the little door", "the door of the post box", "the locked door")
  for story in starts_with_every_detail() {
    for moves in ["hands", "take the key", "put the key on the shelf", "open the box"] {
      var start = copy story
      _ = start.answer(moves)
      if start.game.age() == :toddler { continue }
      for line in opening_lines {
        expect_alike(start, line.replace("NAME", name), start, line.replace("NAME", "the post box"))
      }
    }
  }
}

test "every way to take the board lifts it" {
  verb = each("take", "get", "grab", "pick up", "pick", "lift up", "pull up", "pull out", "move")
  tail = each("", "up", "in the corner", "from the corner", "out of the corner")
  for start in starts_with_every_detail().filter(start => start.game.notices(:under_board)) {
    for name in board_names {
      expect_alike(start, "{verb} {name} {tail}", start, "lift the board")
    }
  }
}

test "everyday ways to word a move are understood" {
  expect after("be 44; move the trunk to the rug") == "You put the trunk on the rug."
  expect after("be 8; take stool; put down the stool on the bed") == "You put the stool on the bed."
}

test "getting up on the stool, or back into the cave, moves me and not the thing" {
  on_the_stool = "You climb on the stool. Now you can reach more."
  var session = Session.new()
  expect session.after("get up on the step") == "You climb on the step. Now you can reach more."
  expect session.after("get back down") == "You are on the rug."
  expect session.after("get inside the cave") == after("get in the cave")
  expect session.after("get back out") == "You are on the rug."
  expect session.after("get back in the cave") == after("get in the cave")
  expect session.after("get out; get back the book") == "You take the Fox book."
  expect session.after("be 8; get up onto the stool") == on_the_stool
  expect session.after("get down; get back on the stool") == on_the_stool
  expect session.after("get down; get back up on the stool") == on_the_stool
  expect session.after("hands") == "Your hands are empty."
}

test "\"get\" with a direction moves me, however it's worded" {
  set_time_limit(120s)
  lead = each("get", "get back", "get up", "get back up", "get up back")
  (direction, plain) = each(
    ("on", "climb on"),
    ("onto", "climb on"),
    ("on top of", "climb on"),
    ("in", "go in"),
    ("into", "go in"),
    ("inside", "go in"),
    ("through", "go in"),
    ("under", "go under"),
    ("behind", "go behind"),
    ("off", "climb off"),
    ("out of", "go out of"),
    ("down from", "climb down from"),
    ("down", "get down"),
    ("out", "get out"),
  )
  for story in starts_at_every_stage() {
    for look in ["look at the step", "look at the step; look at the bed"] {
      var start = copy story
      _ = start.after(look)
      for name in plainest_names() + ["it", ""] {
        expect_alike(start, "{lead} {direction} {name}", start, "{plain} {name}")
      }
    }
  }
}
