// Rule 13: hiding a thing under something.

test "there's no hiding place under the bear, though I can look there" {
  var session = Session.new()
  expect session.after("read the book; hide the book under the bear") == no_hiding_place
  expect session.after("where is the book") == "The Fox book is on the big bed."
  expect session.after("look under the bear")
    == "This is where the bear sleeps. In the corner: the sleeping bear."
  expect session.after("take the book; put it under the sleeping bear") == no_hiding_place
  expect session.after("hands") == "You have the Fox book."
  expect session.after("be 8; take the note; put the note under the trunk") == no_hiding_place
  expect session.after("hands") == "You have the loopy note."
}

test "once I know of the hollow, that's what is under the trunk" {
  var session = Session.new()
  expect session.after("{riddle_read}; put the postcard under the trunk") == no_hiding_place
  expect session.after("think; put the postcard under the trunk") == covered
  expect session.after("where is the postcard") == "The postcard is in the toy post box."
  expect session.after("move the trunk; put the postcard under the trunk") == no_hiding_place
}

// Whether the line moves a thing to where it won't be kept for later visits.
fn Session.leaves_a_thing_out(self, line: Str) -> Bool {
  @moves_made_by(line).any(((_, _, to)) => not (to is :at(spot) and spot.hides))
}

fn Session.things_at_hand(self) -> List<Thing> {
  Thing.all.filter(thing => @game.out_of_touch(thing) is none)
}

test "a thing that I put under or behind anything is hidden, or stays where it was" {
  set_time_limit(120s)
  verb = each("hide", "put", "place", "drop", "leave", "move", "push", "pull", "post")
  side = each("under", "behind", "back under", "down in behind")
  covers = plainest_names() + ["it", "the back", "the candles"]
  for start in starts_with_every_detail() {
    for thing in start.things_at_hand() {
      lines = covers.map(cover => "{verb} {start.name(thing)} {side} {cover}")
      expect lines.filter(line => start.leaves_a_thing_out(line)) == []
    }
  }
}

test "a thing that I hide under something isn't left out if I go on to name a place" {
  set_time_limit(120s)
  start = each(starts_with_every_detail())
  for thing in start.things_at_hand() {
    for place in Spot.all.map(spot => plainest_name(:spot(spot))) {
      lines = plainest_names().map(cover => "hide {start.name(thing)} under {cover} in {place}")
      expect lines.filter(line => start.leaves_a_thing_out(line)) == []
    }
  }
}
