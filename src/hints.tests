import ./helpers { follow_hint }

// Anything that a player can do to a game.
type Deed = visit(Age) | pick_up(Thing) | put(Thing, Spot) | study(Thing) | climb | get_down | think

fn Game.attempt(edit self, deed: Deed) {
  match deed {
    :visit(age) => @visit(age)
    :pick_up(thing) => @pick_up(thing)
    :put(thing, spot) => @put(thing, spot)
    :study(thing) => @study(thing)
    :climb => @climb_stool()
    :get_down => @stand_on_floor()
    :think => _ = @think()
  }
}

fn Game.finish(edit self) {
  for _ in 0..100 {
    if not follow_hint(edit self) { break }
  }

  expect @mind.knows_at(:adult, :farewell)
}

test "the hints lead from the start to the end" {
  var game = Game.new()
  game.finish()
}

// Random deeds alone seldom get far, so hints are followed between them.
test "whatever I've done, the hints lead to the end" (rounds: List<(u8, List<Deed>)>) {
  var game = Game.new()
  for (hints, deeds) in rounds {
    for _ in 0..Int(hints) % 12 { _ = follow_hint(edit game) }
    for deed in deeds {
      game.attempt(deed) catch _ {}
    }
  }

  game.finish()
}

test "no one move spoils the game, at any point in the story" {
  var game = Game.new()
  while follow_hint(edit game) {
    for age in Age.all {
      for thing in Thing.all {
        for deed in Spot.all.map(spot => Deed.put(thing, spot)) + [Deed.pick_up(thing)] {
          var spoiled = copy game
          spoiled.visit(age)
          spoiled.attempt(:climb) catch _ {}
          spoiled.attempt(deed) catch _ { continue }
          spoiled.finish()
        }
      }
    }
  }
}

test "full arms don't leave me stuck" {
  var game = Game.new()
  game.visit(:adult)
  game.pick_up(:trunk)
  game.visit(:toddler)
  game.climb_stool()
  game.pick_up(:fox)
  game.finish()
}
