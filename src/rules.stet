// The rules of the game, as the claims state them. None of this runs. It's worded from the tables
// and the state alone, and mustn't call the helpers that it checks.
import ./body { Age, Body }
import ./details { Detail }
import ./finds { Finds }
import ./game { Game }
import ./mind { Idea, Mind }
import ./mystery { Deduction }
import ./names { Target }
import ./question { Question }
import ./reading { Writing }
import ./room { Spot, Thing }
import ./timeline { Place, Timeline }

// Nothing that's moved or learned changes an earlier visit.
pub spec fn keeps_the_past(before: Game, after: Game) -> Bool {
  every age: Age {
    if age.years < before.mind.age.years {
      (every thing: Thing {
        after.timeline.place(age, thing) == before.timeline.place(age, thing)
      })
        and every idea: Idea {
          after.mind.knows_at(age, idea) == before.mind.knows_at(age, idea)
        }
    }
  }
}

// A thing only moves in this visit if this body can lift it, and can get to both ends of the move.
pub spec fn obeys_the_measurements(before: Game, after: Game) -> Bool {
  age = before.mind.age
  every thing: Thing {
    from = before.timeline.place(age, thing)
    to = after.timeline.place(age, thing)
    from == to
      or (thing.weight <= age.body.strength
        and gets_to(age.body, boost(before, thing), from)
        and gets_to(age.body, boost(before, thing), to))
  }
}

pub spec fn gets_to(body: Body, footing: Int, place: Place) -> Bool {
  match place {
    :at(spot) =>
      spot.height <= body.reach + footing and not (spot.gap is some(gap) and gap < body.depth)
    :held => true
    :elsewhere => false
  }
}

// A later visit only changes as a result of a move in this one. A thing that stays put now stays
// put at every age, and one that's hidden now is there at every later age. So is furniture, which
// ends up on the rug if it's held. Anything else that's moved is gone by the next visit.
pub spec fn keeps_the_future(before: Game, after: Game) -> Bool {
  now = before.mind.age
  every thing: Thing, age: Age {
    to = after.timeline.place(now, thing)
    if to == before.timeline.place(now, thing) {
      after.timeline.place(age, thing) == before.timeline.place(age, thing)
    } else if now.years < age.years and to is :at(spot) and spot.hides {
      after.timeline.place(age, thing) == to
    } else if now.years < age.years and thing.is_furniture {
      after.timeline.place(age, thing) == if to == :held { :at(:rug) } else { to }
    } else if now.years < age.years {
      after.timeline.place(age, thing) == :elsewhere
    } else {
      true
    }
  }
}

// Every other thing is where it was, at every age. With none, that's all of them.
pub spec fn moves_only(moved: Thing?, before: Game, after: Game) -> Bool {
  every thing: Thing, age: Age {
    if moved != thing {
      after.timeline.place(age, thing) == before.timeline.place(age, thing)
    }
  }
}

// Whatever the body's size, a spot is shut while it's locked, covered or unnoticed.
pub spec fn is_shut(game: Game, spot: Spot) -> Bool {
  now = game.mind.age
  match spot {
    :post_box => game.timeline.place(now, :key) != :at(:keyhole)
    :keyhole => not game.mind.knows_at(now, :keys)
    :under_board =>
      game.timeline.place(now, :trunk) == :at(:corner) or not game.mind.knows_at(now, :loose_board)
    else => false
  }
}

// Nothing comes out of a spot that's shut. Nothing goes in either, but for flat things in the post.
pub spec fn respects_what_is_shut(before: Game, after: Game) -> Bool {
  now = before.mind.age
  every thing: Thing, spot: Spot {
    was_there = before.timeline.place(now, thing) == :at(spot)
    is_there = after.timeline.place(now, thing) == :at(spot)
    if is_shut(before, spot) and was_there != is_there { is_there and can_be_posted(thing, spot) }
  }
}

spec fn can_be_posted(thing: Thing, spot: Spot) -> Bool {
  spot == :post_box and thing.thickness <= 1
}

pub spec fn fits(thing: Thing, spot: Spot) -> Bool {
  thing.length <= spot.room
    and not (spot.gap is some(gap) and gap < thing.thickness)
    and not (spot == :keyhole and thing != :key)
    and not (spot == :post_box and thing == :key)
}

// The weight of all that's in my hands at an age.
pub spec fn load(timeline: Timeline, age: Age) -> Int {
  Thing.all.sum(thing => if timeline.place(age, thing) == :held { thing.weight } else { 0 })
}

pub spec fn load_with(game: Game, thing: Thing) -> Int {
  now = game.mind.age
  load(game.timeline, now) + if game.timeline.place(now, thing) == :held { 0 } else { thing.weight }
}

// The stool is no help in getting at the stool.
spec fn boost(game: Game, thing: Thing) -> Int {
  if game.stance == :on_stool and thing != :stool { 25 } else { 0 }
}

pub spec fn can_touch(game: Game, thing: Thing) -> Bool {
  place = game.timeline.place(game.mind.age, thing)
  gets_to(game.mind.age.body, boost(game, thing), place)
    and not (place is :at(spot) and is_shut(game, spot))
}

// I can lay a hand on the thing, or it's out in the open.
pub spec fn is_to_be_seen(game: Game, thing: Thing) -> Bool {
  can_touch(game, thing)
    or (game.timeline.place(game.mind.age, thing) is :at(spot) and not spot.hides)
}

// The thing is in this spot in this visit. The keyhole is part of the post box.
pub spec fn is_in(game: Game, thing: Thing, spot: Spot) -> Bool {
  place = game.timeline.place(game.mind.age, thing)
  place == :at(spot) or (spot == :post_box and place == :at(:keyhole))
}

// All that a move needs. If it holds, the move is never refused.
pub spec fn can_move(game: Game, thing: Thing, to: Place) -> Bool {
  now = game.mind.age
  game.timeline.place(now, thing) != to
    and can_touch(game, thing)
    and load_with(game, thing) <= now.body.strength
    and gets_to(now.body, boost(game, thing), to)
    and if to is :at(spot) {
      fits(thing, spot) and (not is_shut(game, spot) or can_be_posted(thing, spot))
    }
}

pub spec fn moves_if_allowed(before: Game, after: Game, thing: Thing, to: Place) -> Bool {
  if can_move(before, thing, to) {
    after.timeline.place(before.mind.age, thing) == to
  } else {
    after == before
  }
}

pub spec fn asks_fairly(game: Game, question: Question?) -> Bool {
  if question is some(asked) { offers_only_what_is_known(game, asked.choices) }
}

// Each choice is a thing that I can lay a hand on, a spot that I've noticed, or a detail in view.
pub spec fn offers_only_what_is_known(game: Game, choices: [Target]) -> Bool {
  every choice in choices {
    match choice {
      :thing(thing) => can_touch(game, thing)
      :spot(:keyhole) => game.mind.knows_at(game.mind.age, :keys)
      :spot(:under_board) => game.mind.knows_at(game.mind.age, :loose_board)
      :spot(_) => true
      :detail(detail) => is_in_view(game, detail)
    }
  }
}

// I have the idea with which the detail is first mentioned, and its owner isn't kept from me.
pub spec fn is_in_view(game: Game, detail: Detail) -> Bool {
  game.mind.knows_at(game.mind.age, detail.since) and match detail.owner {
    :thing(thing) => can_touch(game, thing)
    :spot(:keyhole) => not is_shut(game, :keyhole)
    :spot(:under_board) => not is_shut(game, :under_board)
    :spot(_) | :room => true
  }
}

// To say where this thing is would give away a thing or a spot that I haven't earned.
pub spec fn is_secret(game: Game, finds: Finds, thing: Thing) -> Bool {
  now = game.mind.age
  place = game.timeline.place(now, thing)
  now.years < thing.arrives.years
    or (thing.home.hides and not finds.has(now, thing) and not can_touch(game, thing))
    or (place == :at(:keyhole) and not game.mind.knows_at(now, :keys))
    or (place == :at(:under_board) and not game.mind.knows_at(now, :loose_board))
}

// Whether this clue can be found in this thing.
pub spec fn holds_clue(thing: Thing, idea: Idea) -> Bool {
  (thing == :blue_book and idea == :fox_story)
    or any writing in Writing.all { writing.on == thing and writing.teaches == idea }
}

// Whether this is a conclusion, and all that it rests on is known.
pub spec fn follows(mind: Mind, idea: Idea) -> Bool {
  any deduction in Deduction.all {
    deduction.gives == idea and every need in deduction.needs { mind.knows_at(mind.age, need) }
  }
}

// Nothing is forgotten. Whatever is new was either found in a thing that I could touch, or follows
// from what I know.
pub spec fn earns_what_is_learned(before: Game, after: Game) -> Bool {
  every age: Age, idea: Idea {
    if before.mind.knows_at(age, idea) != after.mind.knows_at(age, idea) {
      after.mind.knows_at(age, idea)
        and after.mind.knows_at(before.mind.age, idea)
        and (follows(after.mind, idea)
          or any thing: Thing { holds_clue(thing, idea) and can_touch(before, thing) })
    }
  }
}
