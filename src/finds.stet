// The things that I've found, and so can ask after even when they're out of reach.
import ./body { Age }
import ./game { Game }
import ./room { Thing }

// `since` has the youngest age at which each thing was found.
pub type Finds { since: [Age?; Thing.all.size] }

pub fn Finds.new() -> Finds { Finds { since: [none; Thing.all.size] } }

pub fn Finds.has(self, age: Age, thing: Thing) -> Bool {
  @since[Int(thing)] is some(first) and not age.is_before(first)
}

pub fn Finds.add(edit self, age: Age, thing: Thing) {
  if not @has(age, thing) { @since[Int(thing)] = age }
}

// Whether I may be told where a thing is. One that comes into the room hidden isn't given away, and
// nor is a spot that I haven't noticed.
pub fn Finds.can_place(self, game: Game, thing: Thing) -> Bool {
  if not game.has_come(thing) { return false }
  if game.place(thing) is :at(spot) and not game.notices(spot) { return false }
  not thing.home.hides or @has(game.age(), thing) or game.out_of_touch(thing) is none
}
