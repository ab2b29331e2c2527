// Works out what there is to see, from the size of the body and what the mind knows. The sentences
// here are used at every age, so they keep to a toddler's words.
import ./body { Body, Cm }
import ./game { Game, Obstacle }
import ./mind { Mind }
import ./names { at_spot, spot_name, thing_name }
import ./reading { clues_in, holds_more, writings_on }
import ./room { Spot, Thing }
import ./script { remark, spot_view, thing_view, thought }

pub fn describe_room(game: Game) -> Text {
  landmarks =
    Spot.all.filter(spot => stands_out(game, spot)).map(spot => spot_name(game.mind, spot))
  var lines: List<Text> = ["{remark(game.mind, :room)} You can see {listed(landmarks)}.", ""]
  for spot in Spot.all.filter(spot => shows_at_a_glance(game, spot)) {
    if contents(game, spot) is some(line) { lines.push(line) }
  }

  match game.stance {
    :on_floor => {}
    :on_stool => lines.push("You are up on {thing_name(game.mind, :stool)}.")
    :inside(nook) => lines.push("You are {at_spot(game.mind, nook)}, looking out.")
  }

  if not game.things_in(:held).is_empty() { lines.push(describe_hands(game)) }
  lines.join("\n")
}

// A gap stops being a place once you've grown too big for it, and nothing shows while it's covered.
fn stands_out(game: Game, spot: Spot) -> Bool {
  spot != :keyhole and game.obstacle(spot) is not some(:unnoticed | :too_narrow | :covered)
}

// Whether a glance around the room shows what's in this spot.
fn shows_at_a_glance(game: Game, spot: Spot) -> Bool {
  if game.stance == :inside(spot) { return true }
  if spot.hides { return spot == :keyhole and game.notices(spot) }
  game.body().can_see_onto(game.footing(), spot.height)
}

fn contents(game: Game, spot: Spot) -> Text? {
  things = game.things_in(:at(spot))
  if things.is_empty() { return none }
  "{capitalized(at_spot(game.mind, spot))}: {listed_things(game.mind, things)}."
}

pub fn describe_hands(game: Game) -> Text {
  held = game.things_in(:held)
  if held.is_empty() {
    "Your hands are empty."
  } else {
    "You have {listed_things(game.mind, held)}."
  }
}

// A toddler lacks the word "tidied", but nothing has gone by then.
pub fn describe_whereabouts(game: Game, thing: Thing) -> Text {
  claim match game.timeline.place(game.mind.age, thing) {
    :at(spot) => result.ends_with(" is {at_spot(game.mind, spot)}.")
    :held => result.starts_with("You have ")
    :elsewhere => result.ends_with(" has been tidied away.")
  }

  name = thing_name(game.mind, thing)
  match game.place(thing) {
    :at(spot) => "{capitalized(name)} is {at_spot(game.mind, spot)}."
    :held => "You have {name}."
    :elsewhere => "{capitalized(name)} has been tidied away."
  }
}

pub fn describe_spot(game: Game, spot: Spot) -> Text {
  var text: Text = spot_view(game.mind, spot)
  if spot == :door_frame {
    if game.mind.knows(:measuring) {
      text += " Today you are {game.body().height} centimetres tall."
    }

    return text
  }

  is_empty = game.things_in(:at(spot)).is_empty()
  if game.obstacle(spot) is some(obstacle) {
    // Nothing of a hollow shows while it's covered.
    if obstacle == :covered { return explain(game.mind, spot, obstacle) }
    text += "\n{explain(game.mind, spot, obstacle)}"
    return if is_empty { text } else { "{text} {glimpse(obstacle)}" }
  }

  if spot.gap is not none and game.too_bulky_for(spot) is some(thing) {
    text += " You can't get in with {thing_name(game.mind, thing)}."
  } else if against_body(game.body(), game.footing(), spot) is some(size) {
    text += " {size}"
  }

  "{text}\n{describe_contents(game, spot)}"
}

pub fn describe_contents(game: Game, spot: Spot) -> Text {
  contents(game, spot) else "There is nothing {at_spot(game.mind, spot)}."
}

// How big a spot seems to a body that can get to it.
fn against_body(body: Body, footing: Cm, spot: Spot) -> Str? {
  if spot.gap is some(gap) {
    return if gap - body.depth > 3 { "You crawl right in." } else { "You can just squeeze in." }
  }

  if spot.height <= footing or spot == :keyhole { return none }
  if not body.can_see_onto(footing, spot.height) { return "You have to reach up and feel." }
  match 100 * (spot.height - footing) / body.height {
    0..=14 => "It is down by your feet."
    15..=37 => "It comes up to your knees."
    38..=64 => "It comes up to your tummy."
    // No spot is this size to a toddler, who lacks the word.
    65..=73 => "It comes up to your chest."
    else => "It comes nearly up to your chin."
  }
}

pub fn explain(mind: Mind, spot: Spot, obstacle: Obstacle) -> Text {
  match obstacle {
    :unnoticed => "You do not know how."
    :too_high => "You can't reach what is {at_spot(mind, spot)}. It is too high."
    :too_narrow => "You are too big to get {at_spot(mind, spot)}."
    :covered => "{capitalized(thing_name(mind, :trunk))} is on top of it."
    :locked => remark(mind, :locked)
  }
}

table glimpse(obstacle: Obstacle) -> Str {
  :too_high              => "You can just see a bit of something up there."
  :too_narrow            => "There is something in there, a long way back."
  :locked                => "You can see something in there, in the dark."
  :unnoticed or :covered => ""
}

pub fn describe_thing(game: Game, thing: Thing) -> Text {
  var paragraphs: List<Text> = [describe_outside(game, thing)]
  for writing in writings_on(thing) { paragraphs.push(" {writing.as_seen(game.mind)}") }
  for clue in clues_in(game.mind, thing).filter(clue => game.mind.knows(clue)) {
    paragraphs.push(thought(game.mind, clue))
  }

  if holds_more(game.mind, thing) { paragraphs.push(remark(game.mind, :too_hard)) }
  paragraphs.join("\n\n")
}

fn describe_outside(game: Game, thing: Thing) -> Text {
  view = thing_view(game.mind, thing)
  if not game.body().can_lift(thing.weight) { return "{view} It is too heavy for you." }
  if game.body().can_lift(3 * thing.weight) {
    view
  } else {
    "{view} It is heavy, but you can lift it."
  }
}

pub fn listed_things(mind: Mind, things: [Thing]) -> Text {
  listed(things.map(thing => thing_name(mind, thing)))
}

pub fn listed(names: [Str], last_link: Str = "and") -> Text {
  if names.size <= 1 { return names.join("") }
  "{names[..names.size - 1].join(", ")} {last_link} {names[names.size - 1]}"
}

pub fn capitalized(text: Str) -> Text {
  first = text.first_bytes(1)
  "{first.upper_ascii()}{text[first.size..]}"
}
