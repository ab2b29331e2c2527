// Rule 11: what "it" stands for.

test "\"it\" doesn't carry over to another visit" {
  expect after("look at step; bigger; take it") == say_what
}

test "\"it\" is the thing that the hint was about" {
  expect after("read book; look at step; hint; put it in the cave")
    == "You put the Fox book in the cave. It will be safe there."
  expect after("look at bed; hint; look at it") == after("look at the Fox book")
  expect after("{three}; be 8; read blue book; think; open box; hint; climb on it")
    == "You climb on the stool. Now you can reach more."
}

test "\"it\" is the stool once I've put it down to climb on" {
  expect after("be 8; take stool; read note; climb; put it on the bed")
    == "You put the stool on the bed."
}

test "\"it\" follows me to the post box, and to the note that I put there" {
  var session = Session.new()
  expect session.after("{holding_the_key}; look at the post box; open it") == swings_open
  expect session.after("put the note in it")
    == "You put the loopy note in the post box. It will be safe there."
  expect session.after("look at it").starts_with("It fell out of Dad's pocket.")
  expect session.after("open the post box; look in it")
    .ends_with("In the post box: the loopy note.")
}

test "the key is what I use and take, and the box is later once the key has turned" {
  var session = Session.new()
  expect session.after("{holding_the_key}; look at the post box; use it")
    .starts_with("The key turns")
  expect session.after("look in it").ends_with("tummy. There is nothing in the post box.")
  expect session.after("take it") == "You take the fish key."
  expect session.after("look at the box; open it with it").starts_with("The key turns")
}

test "what I use the key on is the last place, even if a thing came later" {
  var session = Session.new()
  expect session.after("use it on it") == say_what
  expect session.after("{holding_the_key}; use the key on it") == say_where
  expect session.after("look at the post box; take the note; use the key on it")
    .starts_with("The key turns")
}

test "\"under it\" and \"behind it\" lead to a gap, and then mean that same gap" {
  var session = Session.new()
  expect session.after("take the paper; put the paper on it") == say_where
  expect session.after("look at the bed; look under it").ends_with("There is nothing in the cave.")
  expect session.after("put it under it")
    == "You put the squiggle paper in the cave. It will be safe there."
  expect session.after("look at the giant; look behind it")
    .ends_with("In the crack: the shiny fish.")
  expect session.after("look behind it").ends_with("In the crack: the shiny fish.")
  expect session.after("read it").starts_with("Daddy looked at it for a long, long time.")
  expect session.after("look behind it") == no_hiding_place
  expect session.after("bigger; look at it") == say_what
}

test "after a later thing, \"under it\" is only the gap as where a thing is to go" {
  var session = Session.new()
  expect session.after("look under the bed; look at the bear; look under it")
    == "This is where the bear sleeps. In the corner: the sleeping bear."
  expect session.after("look under the bed; take the fish; put it under it")
    == "You put the shiny fish in the cave. It will be safe there."
}

test "with nothing for \"it\" to stand for, I'm asked what or where" {
  for line in ["look at it", "look under it", "go in it", "hide in it", "take the book from it"] {
    expect after(line) == say_what
  }

  for line in ["take it", "read it", "use it", "put it on it", "open the box with it"] {
    expect after("look at the bed; {line}") == say_what
  }

  for line in ["put it under it", "move it to it", "post it in it", "drop the book on top of it"] {
    expect after("take the paper; {line}") == say_where
  }

  expect after("look at the bed; bigger; put the note on it") == say_where
  expect after("climb; get off it") == "You are on the rug."
}

test "\"it\" can be part of a longer name" {
  expect after("be 8; look at the box; look at the slot in it") == after("be 8; look at the box")
  expect after("be 8; look at the bed; go in the den under it") == after("be 8; go in the den")
}

test "a line with \"it\" does just what the line with the full name does" {
  set_time_limit(120s)
  is_place_later = each(false, true)
  for start in starts_at_every_stage() {
    things = Thing.all.filter(thing => start.game.out_of_touch(thing) is none)
    for at, spot in Spot.all.filter(spot => start.game.notices(spot)) {
      thing_name = start.name(things[at % things.size])
      place_name = Target.spot(spot).name(start.game.mind)
      (earlier, later) = if is_place_later {
        (thing_name[..], place_name)
      } else {
        (place_name, thing_name[..])
      }

      // Looking in a gap takes me off the stool, so I climb back up. The first look at a thing can
      // change its name, but the old one still works.
      var session = copy start
      _ = session.after("look at {earlier}; climb; look at {later}")
      for line in lines_with_it {
        var named: Text = line
        for (gap, side, cover) in [
          (Spot.under_bed, "under", "bed"),
          (:behind_wardrobe, "behind", "giant"),
        ] {
          if spot == gap {
            named = named.replace("{side} PLACE", "{side} {cover}")
            if is_place_later { named = named.replace("{side} LATER", "{side} {cover}") }
          }
        }

        named =
          named.replace("THING", thing_name).replace("PLACE", place_name).replace("LATER", later)
        brief = line.replace("THING", "it").replace("PLACE", "it").replace("LATER", "it")
        expect_alike(session, brief, session, named)
      }
    }
  }
}

test "each name that can be put for \"it\" means just its own thing or spot" {
  for start in starts_at_every_stage() {
    for target in Target.things_and_spots() {
      is_known = match target {
        :thing(thing) => start.game.place(thing) != :elsewhere
        :spot(spot) => start.game.notices(spot)
        :detail(detail) => start.game.shows(detail)
      }

      if not is_known { continue }
      name = target.name(start.game.mind)
      if target is :thing(thing) and out_of_sight(start.game).has(thing) {
        expect start.understand("look at {name}") fails :no_such_thing
        expect start.understand("where is {name}") == :locate([thing])
      } else {
        expect start.understand("look at {name}") == :examine(target)
      }
    }
  }
}
