// The verbs, and the words that stand for each. A new one needs a row here, and the compiler then
// asks for its command in commands.stet.
import ./span { Span }
import ./words { is_direction, is_preposition }

// What a verb takes, which decides what "it" stands for after it. One that takes a `thing` moves,
// reads, uses or asks after it.
pub type Takes = anything | thing | thing_and_destination

// `words` are the first words that choose the verb. One with none is chosen by `set_phrase`, or by
// what follows "get" or "hide". The loose board is part of a spot and not a thing, but people try
// to lift it, so with some verbs that's a look in the hollow.
pub table Verb | words: [Str] = []                | takes: Takes = :anything | lifts_the_board: Bool = false {
  examine      | ["look", "l", "examine", "x", "search", "touch", "feel", "play"]
  study        | ["read"]                         | :thing
  open         | ["open", "unlock"]
  climb        | ["climb", "stand"]
  enter        | ["go", "enter", "crawl", "squeeze"]
  pick_up      | ["take", "pick", "grab", "lift"] | :thing                   | true
  fetch        | []                               | :thing
  put          | ["put", "place"]                 | :thing_and_destination
  hide         | []                               | :thing_and_destination
  hide_on
  drop         | ["drop", "leave"]                | :thing_and_destination
  push         | ["push"]                         | :thing_and_destination
  pull         | ["pull", "move"]                 | :thing_and_destination   | true
  post         | ["post"]                         | :thing_and_destination
  use          | ["use", "turn"]                  | :thing_and_destination
  where_is     | ["where is"]                     | :thing
  be           | ["be", "age", "visit"]
  think        | ["think", "remember"]
  ask          | ["ask", "call", "talk", "shout"]
  measure      | ["measure"]
  look_around
  climb_stool
  get_down
  grow_older
  grow_younger
  inventory
  hint
  help
  quit
  unknown
}

// The object is all the words after the verb.
pub data Sentence { verb: Verb, object: Span }

pub fn sentence_in(line: Span) -> Sentence {
  claim if line.words is ["where is", ..] { result.verb == :where_is }

  [first, ..] = line.words else return Sentence { verb: :look_around, object: line }
  object = line.skip(1)
  match first {
    "get" => after_get(object)
    "hide" => Sentence { verb: after_hide(object.words), object }
    else => Sentence { verb: set_phrase(line.words) else verb_for(first), object }
  }
}

fn verb_for(word: Str) -> Verb {
  Verb.all.first_where(verb => verb.words.has(word)) else :unknown
}

// These come before the usual meaning of their first word.
fn set_phrase(words: [Str]) -> Verb? {
  match words {
    ["look" | "l"] | ["look", "around" | "room"] => :look_around
    ["look" | "examine" | "x", "me" | "myself"] => :measure
    ["climb" | "up"] | ["climb" | "go", "up"] => :climb_stool
    ["down" | "out"] | ["go" | "climb" | "crawl", "down" | "out" | "off", ..] => :get_down
    ["bigger" | "older" | "grow"] | ["be" | "grow", "bigger" | "older" | "up"] => :grow_older
    ["smaller" | "younger"] | ["be" | "grow", "smaller" | "younger"] => :grow_younger
    ["hands" | "inventory" | "i"] => :inventory
    ["hint" | "stuck"] => :hint
    ["help"] => :help
    ["quit" | "exit" | "bye"] => :quit
    else => none
  }
}

// All that "get" can mean.
fn after_get(rest: Span) -> Sentence {
  // "Back" and "up" add nothing before a direction, as in "get back up on the stool".
  var object = rest
  while object.words is ["back" | "up", next, ..] and is_direction(next) { object = object.skip(1) }

  verb: Verb = match object.words {
    ["bigger" | "older"] => :grow_older
    ["smaller" | "younger"] => :grow_younger
    ["up"] => :climb_stool
    ["off", ..] => :get_down
    ["down" | "out", ..] => return Sentence { verb: :fetch, object: object.skip(1) }
    [link, ..] if is_preposition(link) => if link is "on" | "onto" { :climb } else { :enter }
    else => :pick_up
  }

  Sentence { verb, object }
}

// "Hide in the cave" moves me. "Hide on the bed" doesn't, but nor does it start with a thing.
fn after_hide(rest: [Str]) -> Verb {
  match rest {
    ["in" | "under" | "behind", ..] => :enter
    [link, ..] if is_preposition(link) => :hide_on
    else => :hide
  }
}

test "each word in the table chooses its own verb" {
  verb = each(Verb.all)
  expect verb.words.all(word => sentence_in(Span([word, "book"])).verb == verb)
}

test "what \"get\" means depends on the words after it" {
  (line, verb, object) = each(
    ("get book", Verb.pick_up, "book"),
    ("get back book", :pick_up, "back book"),
    ("get down book", :fetch, "book"),
    ("get back off stool", :get_down, "off stool"),
    ("get back up on stool", :climb, "on stool"),
    ("get under bed", :enter, "under bed"),
    ("get back up", :climb_stool, "up"),
    ("get bigger", :grow_older, "bigger"),
  )
  words = line.words().list()
  sentence = sentence_in(Span(words))
  expect sentence.verb == verb and sentence.object.words.join(" ") == object
}
