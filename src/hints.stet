// Finds something useful to do next, by working back from the clues that are still missing.
import ./body { Age }
import ./game { Game }
import ./mind { Idea }
import ./mystery { can_deduce }
import ./reading { Writing }
import ./room { Spot, Thing, slot_width }

pub type Task = study(Thing) | put(Thing, Spot) | climb | think
pub data Step { age: Age, task: Task }

pub fn Task.thing(self) -> Thing? {
  match self {
    :study(thing) | :put(thing, _) => thing
    :climb => :stool
    :think => none
  }
}

// Prefers a step in this visit, and then the youngest. Returns none once the story is finished.
pub fn next_step(game: Game) -> Step? {
  if game.mind.knows_at(:adult, :farewell) { return none }
  if can_deduce(game.mind) { return Step { age: game.age(), task: :think } }
  steps =
    missing_clues(game).map(((clue, thing)) => toward(game, clue.earliest, thing, :study(thing)))
  steps.min_by(step => (step.age != game.age(), step.age.years))
    else Step { age: :adult, task: :think }
}

// Each clue that's worth looking for now, with the thing that it's in.
fn missing_clues(game: Game) -> List<(Idea, Thing)> {
  var clues: List<(Idea, Thing)> = [(:fox_story, :blue_book)]
  for writing in Writing.all {
    if writing.teaches is some(clue) { clues.push((clue, writing.on)) }
  }

  knows_where = game.mind.knows_at(:adult, :loose_board)
  clues.filter(
    ((clue, _)) => not game.mind.knows_at(:adult, clue) and (clue != :story_ending or knows_where)
  )
}

// The first step toward doing a task with a thing at an age.
fn toward(game: Game, age: Age, thing: Thing, task: Task) -> Step {
  var then = copy game
  if age != game.age() { then.visit(age) }

  spot = match then.place(thing) {
    :held => return once_in_hand(then, task)
    :elsewhere => return hand_down(game, age, thing)
    :at(spot) => spot
  }

  match then.obstacle(spot) {
    none => once_in_hand(then, task)
    some(:too_high) => get_higher(then)
    some(:too_narrow) => hand_down(game, age, thing)
    some(:locked) => toward(game, age, :key, :put(:key, :keyhole))
    some(:covered) => once_in_hand(then, :put(:trunk, :rug))
    some(:unnoticed) => panic("a hint looked for a thing in a spot that isn't known")
  }
}

fn once_in_hand(game: Game, task: Task) -> Step {
  if task is :put(thing, spot) {
    if game.obstacle(spot) == :too_high { return get_higher(game) }
    if game.cannot_lift(thing) is not none {
      burden =
        game.things_in(:held).max_by(held => held.weight) else panic("it's too heavy by itself")
      return Step { age: game.age(), task: :put(burden, :rug) }
    }
  }

  Step { age: game.age(), task }
}

fn get_higher(game: Game) -> Step {
  once_in_hand(game, if game.place(:stool) == :at(:rug) { :climb } else { :put(:stool, :rug) })
}

// The first step toward having a younger self leave the thing where this age can get it.
fn hand_down(game: Game, age: Age, thing: Thing) -> Step {
  giver = age.younger() else panic("a toddler has lost something")
  toward(game, giver, thing, :put(thing, safe_spot(giver, thing)))
}

fn safe_spot(giver: Age, thing: Thing) -> Spot {
  if giver == :toddler { return :under_bed }
  if thing == :key { return :keyhole }
  if thing.thickness <= slot_width { :post_box } else { :wardrobe }
}
