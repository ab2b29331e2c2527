// The rules of the game, as the claims state them. None of this runs. It's worded from the tables
// and the state alone, and mustn't call the helpers that it checks.
import ./body { Age, Body }
import ./game { Game }
import ./mind { Idea }
import ./room { Thing }
import ./timeline { Place }

// Nothing that's moved or learned changes an earlier visit.
pub spec fn keeps_the_past(before: Game, after: Game) -> Bool {
  every age: Age {
    if age.years < before.mind.age.years {
      (every thing: Thing {
        after.timeline.place(age, thing) == before.timeline.place(age, thing)
      })
        and every idea: Idea {
          after.mind.knows_at(age, idea) == before.mind.knows_at(age, idea)
        }
    }
  }
}

// A thing only moves in this visit if this body can lift it, and can get to both ends of the move.
pub spec fn obeys_the_measurements(before: Game, after: Game) -> Bool {
  age = before.mind.age
  every thing: Thing {
    from = before.timeline.place(age, thing)
    to = after.timeline.place(age, thing)
    boost = if before.stance == :on_stool and thing != :stool { 25 } else { 0 }
    from == to
      or (thing.weight <= age.body.strength
        and gets_to(age.body, boost, from)
        and gets_to(age.body, boost, to))
  }
}

pub spec fn gets_to(body: Body, boost: Int, place: Place) -> Bool {
  match place {
    :at(spot) =>
      spot.height <= body.reach + boost and not (spot.gap is some(gap) and gap < body.depth)
    :held => true
    :elsewhere => false
  }
}

// A later visit only changes as a result of a move in this one. A thing that stays put now stays
// put at every age, and one that's hidden now is there at every later age.
pub spec fn keeps_the_future(before: Game, after: Game) -> Bool {
  now = before.mind.age
  every thing: Thing, age: Age {
    to = after.timeline.place(now, thing)
    if to == before.timeline.place(now, thing) {
      after.timeline.place(age, thing) == before.timeline.place(age, thing)
    } else if now.years < age.years and to is :at(spot) and spot.hides {
      after.timeline.place(age, thing) == to
    } else {
      true
    }
  }
}

// Every other thing is where it was, at every age. With none, that's all of them.
pub spec fn moves_only(moved: Thing?, before: Game, after: Game) -> Bool {
  every thing: Thing, age: Age {
    if moved != thing {
      after.timeline.place(age, thing) == before.timeline.place(age, thing)
    }
  }
}
