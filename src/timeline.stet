// Where each thing is at each age.
import ./body { Age }
import ./room { Spot, Thing }

// Wherever a thing can be. What the notes call a place, such as the shelf, is a `Spot`.
// `elsewhere` is outside the room: either it hasn't come yet, or it has been tidied away.
pub type Place = at(Spot) | held | elsewhere

// There's one cell for each thing at each age, so a thing can't be in two places or in none.
pub type Timeline { places: [[Place; 4]; Thing.all.size] }

pub fn Timeline.new() -> Timeline {
  // Each thing comes to its home, and only stays for later ages if it's hidden or is furniture.
  claim every thing: Thing, age: Age {
    stays = thing.arrives.years < age.years and (thing.home.hides or thing.is_furniture)
    result.place(age, thing)
      == if age == thing.arrives or stays { :at(thing.home) } else { :elsewhere }
  }

  var timeline = Timeline { places: [[Place.elsewhere; 4]; Thing.all.size] }
  for thing in Thing.all { timeline.move(thing.arrives, thing, :at(thing.home)) }
  timeline
}

pub fn Timeline.place(self, age: Age, thing: Thing) -> Place { @places[Int(thing)][Int(age)] }

pub fn Timeline.things_in(self, age: Age, place: Place) -> List<Thing> {
  // A thing is listed in its own place, and in no other.
  claim every thing: Thing { result.has(thing) == (@place(age, thing) == place) }

  Thing.all.filter(thing => @place(age, thing) == place)
}

// Puts a thing in a place at one age, and works out afresh where that leaves it at later ones.
pub fn Timeline.move(edit self, age: Age, thing: Thing, to: Place) {
  claim @place(age, thing) == to

  // Earlier visits don't change, and nor does any other thing.
  claim every visit: Age, other: Thing {
    if visit.is_before(age) or other != thing {
      @place(visit, other) == (old self).place(visit, other)
    }
  }

  // What's hidden is still there at every later age.
  claim every visit: Age {
    if age.is_before(visit) and to is :at(spot) and spot.hides { @place(visit, thing) == to }
  }

  // Nothing turns up in the hands of an older self.
  claim every visit: Age {
    if age.is_before(visit) { @place(visit, thing) != :held }
  }

  // Nor does it turn up in another spot, apart from furniture that's left on the rug.
  claim every visit: Age {
    if age.is_before(visit) and @place(visit, thing) is :at(spot) {
      to == :at(spot) or (to == :held and thing.is_furniture and spot == :rug)
    }
  }

  // Furniture never leaves the room.
  claim every visit: Age {
    if age.is_before(visit) and thing.is_furniture and to != :elsewhere {
      @place(visit, thing) != :elsewhere
    }
  }

  // Anything else that's left out is tidied away.
  claim every visit: Age {
    if age.is_before(visit) and not thing.is_furniture and not (to is :at(spot) and spot.hides) {
      @place(visit, thing) == :elsewhere
    }
  }

  later = after_years(thing, to)
  for visit in Age.all {
    if visit == age { @places[Int(thing)][Int(visit)] = to }
    if age.is_before(visit) { @places[Int(thing)][Int(visit)] = later }
  }
}

// Where a thing ends up once the family has lived with the room for some years.
fn after_years(thing: Thing, place: Place) -> Place {
  match place {
    :at(spot) if spot.hides or thing.is_furniture => place
    :held if thing.is_furniture => :at(:rug)
    :at(_) | :held | :elsewhere => :elsewhere
  }
}
