// What's said to a player who is refused, misunderstood or stuck. These are used at every age, so
// they keep to a toddler's words.
import ./game { Game, Refusal }
import ./hints { Step }
import ./mind { Mind }
import ./names { at_spot, spot_name, thing_name }
import ./narrator { capitalized, explain, listed }
import ./parser { Puzzlement }
import ./question { Question }

const not_seen = "You can't see that here."

pub fn to_refusal(mind: Mind, refusal: Refusal) -> Text {
  match refusal {
    :not_here => not_seen
    :blocked(spot, obstacle) => explain(mind, spot, obstacle)
    :too_heavy(thing) => "{capitalized(thing_name(mind, thing))} is too heavy for you."
    :hands_full(thing) => "You can't lift {thing_name(mind, thing)} too. Put something down first."
    :no_room(thing, spot) =>
      "{capitalized(thing_name(mind, thing))} will not go {at_spot(mind, spot)}."
    :already_there(thing, :at(spot)) => {
      "{capitalized(thing_name(mind, thing))} is {at_spot(mind, spot)} already."
    }
    :already_there(thing, _) => "You have {thing_name(mind, thing)} already."
    :stool_not_on_rug => "{capitalized(thing_name(mind, :stool))} has to be on the rug first."
  }
}

// The player's own words are never repeated, since the character may not know them.
pub fn to_puzzlement(mind: Mind, puzzlement: Puzzlement) -> Text {
  match puzzlement {
    :unknown_verb => "You do not know how to do that. You can say \"help\"."
    :missing_thing => "Say what, too."
    :missing_destination => "Say where, too."
    :unlearned_word => "You do not know that word yet."
    :no_such_thing => not_seen
    :not_there(spot) => "You can't see that {at_spot(mind, spot)}."
    :cannot_move(spot) => "You can't move {spot_name(mind, spot)}."
    :thing_is_no_spot(thing) =>
      "{capitalized(thing_name(mind, thing))} is not a good place for things."
    :cannot_move_detail => "You can't move that."
    :detail_is_no_spot => "That is not a good place for things."
    :no_hiding_spot => "You do not see a place to hide things there."
    :no_such_age => "The room does not know you that big, or that little."
  }
}

pub fn which_one(mind: Mind, question: Question) -> Text {
  names = question.choices.map(target => target.name(mind))
  "Which one: {listed(names.map(name => name[..]), "or")}?"
}

// A player has to be able to type back what a hint suggests, with "it" for the step's thing.
pub fn hint(game: Game, step: Step) -> Text {
  mind = game.mind
  if step.age != game.age() {
    if not mind.knows(:school) { return "That is all for now. Say \"bigger\"." }
    return "There is something to do when you are {step.age.years}. Say \"be {step.age.years}\"."
  }

  match step.task {
    :study(thing) => {
      place = if game.place(thing) is :at(spot) { ", {at_spot(mind, spot)}" } else { "" }
      "Have a good look at {thing_name(mind, thing)}{place}."
    }
    :put(thing, spot) => {
      from = if game.place(thing) is :at(now) {
        " is {at_spot(mind, now)}"
      } else {
        " is in your hands"
      }

      "{capitalized(thing_name(mind, thing))}{from}. You could put it {at_spot(mind, spot)}."
    }
    :climb => "You could reach more if you climb on {thing_name(mind, :stool)}."
    :think => "You have a lot to think about. Say \"think\"."
  }
}
