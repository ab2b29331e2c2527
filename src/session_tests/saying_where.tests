// Rule 12: saying where a thing is, and where it is to go.
import ../timeline { Place }

test "the end of a line isn't ignored" {
  expect after("hide book in cave; be 8; take the book from the shelf")
    == "You can't reach what is on the shelf. It is too high."
  expect after("hide book in cave; be 8; climb; take the book from the shelf")
    == "You take your red reading book."
  expect after("hide book in cave; be 8; climb; read the book on the shelf").contains("Here is Ben")
  expect after("post the paper under the bed").contains("paper in the cave.")
  expect not after("hide fish in cave; be 8; use key on chest").contains("The key turns")
  expect not after("hide fish in cave; be 8; open box with stool").contains("The key turns")
}

test "the trunk can be moved from where it is, and only from there" {
  var session = Session.new()
  expect session.after("be 44; move the trunk from the rug to the corner")
    == "You can't see that on the rug."
  expect session.after("move the trunk out of the corner") == "You put the trunk on the rug."
  expect session.after("move the trunk from the rug to the corner")
    == "You put the trunk in the corner."
  expect session.after("push the trunk from the corner to the rug")
    == "You put the trunk on the rug."
  expect session.after("where is the trunk") == "The trunk is on the rug."
}

test "I can say where a thing is as I open, touch, move or pull it" {
  var session = Session.new()
  expect session.after("open the book on the table") == "You can't see that on the table."
  expect session.after("touch the step on the rug")
    == "If you climb on it, you are big. It is too heavy for you."
  expect session.after("open the book on the bed") == after("open the book")
  expect session.after("move the book from the bed to the table")
    == "You put the Fox book on the table."
  expect session.after("move the book on the bed") == "You put the Fox book on the big bed."
  expect session.after("hide the fish in the cave; be 8; open box; pull the key out of the keyhole")
    == "You take the fish key."
  expect session.after("hands") == "You have the fish key."
}

test "where I say a thing is isn't taken for where it's to go, or for part of a name" {
  not_in_cave = "You can't see that in the cave."
  expect after("pull the book out from under the bed") == not_in_cave
  expect after("move the book to the bed from the cave") == not_in_cave
  expect after("put the paper on the bed in the cave") == "You can't see that on the big bed."
  expect after("climb; get down the fox from the table") == "You can't see that on the table."
  expect after("put the book in the cave; be 8; read the blue book; take the book from the boat")
    == "You can't see that on the bed."
}

test "of two places, the first is where the thing is, unless they're one place" {
  in_the_cave = "You put the Fox book in the cave. It will be safe there."
  expect after("put the book on the bed in the cave") == in_the_cave
  expect after("put the book in the cave under the bed") == in_the_cave
  expect after("hide the book in the cave; put the book under the bed on the table")
    == "You put the Fox book on the table."
  expect after("hide the book in the cave; pull the book out of the cave under the bed")
    == "You take the Fox book."
  expect after("put the paper in the crack behind the giant").ends_with("It will be safe there.")
  expect after("be 8; put the note in the slot in the box").ends_with("It will be safe there.")
  expect after("be 8; put the note in the box through the slot").ends_with("It will be safe there.")
  expect after("be 15; put the stool on the marks on the wardrobe") == not_a_place
  expect after("hide the book under the bear in the corner") == no_hiding_place
  expect after("hide the book in the corner under the bear") == no_hiding_place
}

test "I can say where the key is as I use it" {
  line = each(
    "use the key from the cave",
    "use the key in the cave on the box",
    "open the box with the key from under the bed",
    "put the key from the den in the keyhole in the box",
  )
  expect after("put the fish in the cave; be 8; {line}") == swings_open
  expect after("{holding_the_key}; {line}") == "You can't see that in your den under the bed."
}

test "I can say where a detail is" {
  expect after("be 8; climb; look at the dots on the shelf")
    .starts_with("They go on right to the end.")
  expect after("be 8; climb; look at the dots on the rug") == not_seen
  expect after("be 8; take the dots from the shelf") == not_seen
}

test "a thing in a place isn't taken for a detail that has the same words" {
  expect after("{up_to_the_finale}; look at the box in the book")
    .starts_with("Whoever left the one empty")
  expect after("{up_to_the_finale}; take the book from the box")
    == "You can't see that in the toy post box."
  expect after("{up_to_the_finale}; open the book in the box")
    == "You can't see that in the toy post box."
}

test "the loose board is in the corner, once I've worked it out" {
  hollow = after("{riddle_read}; think; move the trunk; lift the loose board")
  expect hollow.ends_with("In the hollow under the loose board: the folded page.")

  var session = Session.new()
  expect session.after("{riddle_read}; lift the loose board in the corner")
    == "You can't see that in the corner."
  expect session.after("pick up the loose board") == not_seen
  expect session.after("think; lift the loose board in the corner") == covered
  expect session.after("move the trunk; where is the loose board in the corner") == right_here
  expect session.after("lift the loose board on the rug") == "You can't see that on the rug."
  expect session.after("lift the loose board in the corner") == hollow
  expect session.after("look at the loose board in the corner") == hollow
  expect session.after("pick up the loose board") == hollow
}

// The keyhole is part of the post box.
fn places_meant_by(spot: Spot) -> List<Place> {
  if spot == :post_box { [:at(spot), :at(:keyhole)] } else { [:at(spot)] }
}

test "a thing is only taken from the place that I name, and is if it can be" {
  set_time_limit(120s)
  link = each("from", "out of", "off")
  for start in starts_at_every_stage() {
    for spot in Spot.all {
      named = places_meant_by(spot)
      from_there = "{link} {plainest_name(:spot(spot))}"
      for name in Thing.all.map(thing => plainest_name(:thing(thing))) + ["book", "it"] {
        moves = start.moves_made_by("take {name} {from_there}")
        expect moves.all(((_, from, _)) => named.has(from))

        unplaced = start.moves_made_by("take {name}")
        if unplaced is [(_, from, _)] and named.has(from) { expect moves == unplaced }
      }
    }
  }
}

test "a thing only ends up in the place that I name" {
  set_time_limit(120s)
  verb = each("put", "hide", "drop", "move", "post", "use", "turn")
  for start in starts_at_every_stage() {
    for spot in Spot.all {
      named = places_meant_by(spot)
      for thing in Thing.all {
        line = "{verb} {plainest_name(:thing(thing))} in {plainest_name(:spot(spot))}"
        expect start.moves_made_by(line).all(((moved, _, to)) => moved == thing and named.has(to))
      }
    }
  }
}

test "a line that ends in nonsense moves nothing" {
  set_time_limit(120s)
  link = each("from", "off", "out of", "in", "under", "with")
  var session = Session.new()
  _ = session.after("{three}; be 8; take stool")
  for verb in every_verb {
    for name in plainest_names() {
      expect session.moves_made_by("{verb} {name} {link} xyzzy") == []
    }
  }
}

// NAME is a thing's, and WHERE is where it's said to be.
const lines_that_say_where = [
  "look at NAME WHERE",
  "read NAME WHERE",
  "touch NAME WHERE",
  "play with NAME WHERE",
  "open NAME WHERE",
  "open the mouth with NAME WHERE",
  "look under NAME WHERE",
  "climb on NAME WHERE",
  "get on NAME WHERE",
  "go to NAME WHERE",
  "take NAME WHERE",
  "pick up NAME WHERE",
  "get down NAME WHERE",
  "move NAME WHERE to the table",
  "push NAME WHERE back onto the bed",
  "pull NAME WHERE into the cave",
  "post NAME WHERE through the door",
  "put NAME WHERE on the door",
  "put NAME WHERE on the step",
  "put NAME WHERE on the candles",
  "leave NAME WHERE behind the table",
  "use NAME WHERE on the door",
  "use the step on NAME WHERE",
]

// In these, "from" would say where the step is.
const lines_with_a_second_thing = ["put the step on NAME WHERE", "hide the step under NAME WHERE"]

// In these, "in" or "on" would say where the thing is to go, or what it's used on.
const lines_that_say_whence = [
  "move NAME WHERE",
  "push NAME WHERE",
  "pull out NAME WHERE",
  "drop NAME WHERE",
  "post NAME WHERE",
  "use NAME WHERE",
  "put NAME WHERE down",
  "put NAME WHERE on the bed",
  "post NAME WHERE through the mouth",
  "hide NAME WHERE under the bed",
  "move NAME to the cave WHERE",
  "put NAME in the mouth WHERE",
]

// The ways to say that a thing is in a spot, such as "on the bed".
fn ways_to_say_in(mind: mind.Mind, spot: Spot) -> List<Text> {
  var ways: List<Text> = [at_spot(mind, spot), "in {plainest_name(:spot(spot))}"]
  if spot == :bed { ways.push("on the boat") }
  if spot == :under_bed { ways.push("under the bed") }
  if spot == :behind_wardrobe {
    ways.extend(["behind the giant", "in the crack behind the giant"])
  }

  if spot == :keyhole { ways.push("in the keyhole in the post box") }
  ways
}

fn Session.expect_whereabouts_to_count(self, wording: Str, thing: Thing, spot: Spot, said: Str) {
  line = wording.replace("NAME", @name(thing))
  if places_meant_by(spot).has(@game.place(thing)) {
    expect_alike(self, line.replace("WHERE", said), self, line.replace("WHERE", ""))
  } else {
    var session = copy self
    refusal = "You can't see that {at_spot(@game.mind, spot)}."
    expect "{line} {said}: {session.answer(line.replace("WHERE", said))}"
      == "{line} {said}: {refusal}"
    expect session == self
  }
}

test "saying where a thing is changes nothing if it's there, and is refused if it isn't" {
  set_time_limit(120s)
  start = each(all_starts())
  mind = start.game.mind
  for thing in Thing.all.filter(thing => start.game.out_of_touch(thing) != :not_here) {
    // To get down the stool is to get off it.
    wordings = lines_that_say_where[..].filter(
      wording => thing != :stool or wording != "get down NAME WHERE"
    )

    // Nothing can be on the door, which is why the lines can use it as a second place.
    for spot in Spot.all.filter(spot => start.game.notices(spot) and spot != :door_frame) {
      ways = ways_to_say_in(mind, spot)
      for wording in wordings + lines_with_a_second_thing {
        for said in ways {
          start.expect_whereabouts_to_count(wording, thing, spot, said)
        }
      }

      name = Target.spot(spot).name(mind)
      sources = ways.map(way => "from {way}") + ["from {name}", "out of {name}", "off {name}"]
      for wording in wordings + lines_that_say_whence {
        for said in sources {
          start.expect_whereabouts_to_count(wording, thing, spot, said)
        }
      }
    }
  }
}

test "any line can say that the board is in the corner, and gives nothing away by it" {
  set_time_limit(120s)
  name = each(board_names)
  nonsense = name.replace("board", "xyzzy").replace("hollow", "xyzzy")

  // After "hide", the corner would be where the board is to go.
  lines = lines_with_it[..]
    .filter(line => line != "hide THING")
    .map(line => line.replace("LATER", "NAME").replace("PLACE", "NAME"))
  for start in starts_with_every_detail() {
    for wording in lines {
      // The board is named once, as the line's thing if it has no other part for it.
      line = if wording.contains("NAME") {
        wording.replace("THING", "the stool")
      } else {
        wording.replace("THING", "NAME")
      }

      other = if start.game.notices(:under_board) { name } else { "{nonsense} in the corner" }
      expect_alike(
        start,
        line.replace("NAME", "{name} in the corner"),
        start,
        line.replace("NAME", other),
      )
    }
  }
}
