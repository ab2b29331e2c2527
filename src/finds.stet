// The things that I've found, and so can ask after even when they're out of reach.
import ./body { Age }
import ./game { Game }
import ./room { Thing }
import ./rules { is_secret }

// `since` has the youngest age at which each thing was found.
pub type Finds { since: [Age?; Thing.all.size] }

pub fn Finds.new() -> Finds {
  claim every age: Age, thing: Thing { not result.has(age, thing) }

  Finds { since: [none; Thing.all.size] }
}

pub fn Finds.has(self, age: Age, thing: Thing) -> Bool {
  @since[Int(thing)] is some(first) and not age.is_before(first)
}

pub fn Finds.add(edit self, age: Age, thing: Thing) {
  // It's found from this age on. Nothing else changes.
  claim every visit: Age, other: Thing {
    @has(visit, other)
      == ((old self).has(visit, other) or (other == thing and age.years <= visit.years))
  }

  if not @has(age, thing) { @since[Int(thing)] = age }
}

pub fn Finds.add_all(edit self, age: Age, things: [Thing]) {
  claim every visit: Age, thing: Thing {
    @has(visit, thing)
      == ((old self).has(visit, thing) or (things.has(thing) and age.years <= visit.years))
  }

  for thing in things { @add(age, thing) }
}

pub fn Finds.locatable(self, game: Game, things: [Thing]) -> List<Thing> {
  claim every thing: Thing {
    result.has(thing) == (things.has(thing) and not is_secret(game, self, thing))
  }

  things.filter(thing => @can_locate(game, thing))
}

// Whether I may be told where a thing is. One that comes into the room hidden isn't given away, and
// nor is a spot that I haven't noticed.
pub fn Finds.can_locate(self, game: Game, thing: Thing) -> Bool {
  claim result == not is_secret(game, self, thing)

  if not game.has_come(thing) { return false }
  if game.place(thing) is :at(spot) and not game.notices(spot) { return false }
  not thing.home.hides or @has(game.age(), thing) or game.out_of_touch(thing) is none
}
