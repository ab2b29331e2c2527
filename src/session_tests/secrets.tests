// Rule 8: no answer gives away what I haven't earned, or denies that it's there.

test "no answer names a hidden thing that I can't get to" {
  set_time_limit(120s)

  // The help has the same examples, whatever is in the room.
  lines = every_line().filter(line => line != "help")
  var story = Session.new(), leaks = Set<Text>()
  for move in whole_story() {
    _ = story.answer(move)
    for age in Age.all {
      var start = copy story
      _ = start.answer("be {age.years}")
      hidden = out_of_sight(start.game)
      for line in lines {
        var session = copy start
        answer = session.answer(line).lower_ascii()
        for thing in out_of_sight(session.game).filter(thing => hidden.has(thing)) {
          if answer.contains(session.name(thing).lower_ascii()) { leaks.add("{line}: {answer}") }
        }
      }
    }
  }

  expect leaks.keys() == []
}

test "trying a thing doesn't tell me what I haven't found out" {
  expect after("use fish") == after("look at fish")
  expect after("be 8; use key") == not_seen
  expect after("be 8; look under key") == not_seen
  expect after("be 8; climb on postcard") == not_seen
}

test "a thing that isn't here is answered just as a word that means nothing is" {
  set_time_limit(120s)
  leads = every_verb[..].map(verb => "{verb}")
    + ["put step in", "put step under", "use step on", "open box with"]
  var leaks = Set<Text>()
  for start in starts_at_every_stage() {
    for thing in Thing.all.filter(thing => start.game.out_of_touch(thing) == :not_here) {
      for lead in leads {
        var real = copy start, nonsense = copy start
        answer = real.answer("{lead} {plainest_name(:thing(thing))}")
        is_too_soon = answer == unlearned
        if not is_too_soon and answer != nonsense.answer("{lead} xyzzy") { leaks.add(lead) }
      }
    }
  }

  expect leaks.keys() == []
}

test "until I know about keys, no verb leads from a thing to the post box, but for posting it" {
  for verb in every_verb[..].filter(verb => verb != "post") {
    for thing in Thing.all {
      expect not after("{verb} {plainest_name(:thing(thing))}").contains("red mouth")
    }
  }
}

test "the story doesn't describe the room as it isn't" {
  expect not after("{riddle_read}; think; look").contains("hollow")
  expect after("{riddle_read}; think; move trunk; look")
    .contains("the hollow under the loose board")
  expect not after("{riddle_read}; put trunk on bed; think")
    .contains("In the corner, just at its edge")
  expect not after("{riddle_read}; look at box").contains("You could force the door")
}

test "a glance names no spot that's covered or unnoticed" {
  for start in starts_at_every_stage() {
    glance = describe_room(start.game)
    for spot in Spot.all.filter(spot => start.game.obstacle(spot) is some(:covered | :unnoticed)) {
      expect Target.spot(spot).names().all(name => not glance.contains(name.1))
    }
  }
}

test "a right guess isn't denied, and is answered just as a wrong one is" {
  expect after("be 44; move the trunk; look under the floor") == no_hiding_place
  expect after("be 44; move the trunk; look under the desk") == no_hiding_place
  expect after("look under the floor") == no_hiding_place
  expect after("put the paper under the table") == no_hiding_place
}

test "I'm only told that there's nothing somewhere of a spot that I can see is empty" {
  set_time_limit(120s)
  lead = each("look at", "look under", "look behind", "go under", "open", "put step under")
  for start in starts_at_every_stage() {
    for name in plainest_names() {
      var session = copy start
      (_, denied) = session.answer("{lead} {name}").cut_text("There is nothing ")
      place = denied else continue
      game = session.game
      empty =
        Spot.all.filter(spot => game.obstacle(spot) is none and game.things_in(:at(spot)) == [])
      expect empty.any(spot => place == "{at_spot(game.mind, spot)}.")
    }
  }
}

test "a hidden thing is refused as unseen, whatever else is wrong with the line" {
  var session = Session.new()
  expect session.after("be 44; put the postcard on the trunk") == not_seen
  expect session.after("put the diary on the trunk") == not_seen
  expect session.after("hide the page under the desk") == not_seen
  expect session.after("use the postcard on it") == not_seen
  expect session.after("put the postcard on the candles") == not_seen
  expect session.after("put the stool on the trunk") == "The trunk is not a good place for things."
  expect session.after("be 15; put the green exercise book in the trunk") == not_seen
  expect session.after("put the red exercise book in the trunk") == not_seen
}

test "a last word, or one that I haven't learned, doesn't tell a right guess from a wrong one" {
  expect after("be 44; take the {each("postcard", "diary")} out") == not_seen
  expect after("be 8; take the {each("brass", "silver")} key") == not_seen
}

// NAME is a guess at a thing, and TAIL is whatever else the line mentions.
const guessing_lines = [
  "look at NAME TAIL",
  "look under NAME TAIL",
  "touch NAME TAIL",
  "open NAME TAIL",
  "climb on NAME TAIL",
  "go in NAME TAIL",
  "take NAME TAIL",
  "get down NAME TAIL",
  "put NAME TAIL",
  "drop NAME TAIL",
  "move NAME TAIL",
  "post NAME TAIL",
  "use NAME TAIL",
  "where is NAME TAIL",
  "put the step on NAME TAIL",
  "hide the step under NAME TAIL",
  "take the step from NAME TAIL",
  "use the step on NAME TAIL",
  "open the box with NAME TAIL",
]

const guessing_tails = [
  "",
  "out",
  "down",
  "in",
  "from",
  "under",
  "on it",
  "from it",
  "on the rug",
  "in the mouth",
  "out of the mouth",
  "behind the giant",
  "off the giant",
  "under the floor",
  "under the table",
  "on the bear",
  "on the candles",
  "on the place",
  "from the place",
  "on the book",
  "from the book",
  "from the boat",
  "on the windowsill",
  "with the step",
  "in xyzzy",
  "from the mouth to the rug",
  "on the rug from the giant",
]

// The things that came in hidden and are still there, unfound and out of my reach.
fn Session.unfound_things(self) -> List<Thing> {
  out_of_sight(@game).filter(thing => thing.home.hides and not @finds.has(@game.age(), thing))
}

test "any line about a secret thing is answered just as one about a word that means nothing" {
  set_time_limit(120s)
  wording = each(guessing_lines)
  var starts = all_starts(), leaks = Set<Text>()
  for age in Age.all {
    starts.push(Session.new())
    _ = starts[starts.size - 1].after("be {age.years}")
  }

  for start in starts {
    for thing in start.unfound_things() {
      for tail in guessing_tails {
        line = wording.replace("TAIL", tail)
        var nonsense = copy start
        expected = nonsense.answer(line.replace("NAME", "the xyzzy"))
        for name in Target.thing(thing).names().map(name => name.1) {
          var guess = copy start
          if guess.answer(line.replace("NAME", name)) != expected or guess.game != nonsense.game {
            leaks.add(line.replace("NAME", name))
          }
        }
      }
    }
  }

  expect leaks.keys() == []
}
