// Turns a typed line into a command. Any verb is accepted at any age, but a thing only answers to
// words that the character knows, and names that they've earned.
import ./body { Age }
import ./game { Game }
import ./names { Target }
import ./room { Spot, Thing }
import ./vocabulary { knows_word, plain_words }

pub type Command =
  | look
  | examine(Target)
  | open(Target)
  | pick_up(Thing)
  | put(Thing, Spot)
  | drop(Thing)
  | shift(Thing)
  | climb(Target)
  | enter(Target)
  | get_down
  | inventory
  | visit(Age)
  | think
  | ask
  | hint
  | help
  | quit

pub type Puzzlement =
  | unknown_verb
  | missing_thing
  | missing_place
  | unlearned_word
  | no_such_thing
  | ambiguous(List<Target>)
  | cannot_move(Spot)
  | not_a_place(Thing)
  | nothing_there
  | no_such_age

// `last` is the thing that "it" stands for.
pub data Context { game: read Game, last: Thing? }

const fillers = ["a", "an", "the", "my", "your", "at", "to", "please"]
const prepositions = ["in", "into", "inside", "on", "onto", "through", "under", "behind"]

pub fn parse(line: Str, context: Context) -> Command {
  kept = plain_words(line).filter(word => not word.is_empty() and not fillers.has(word))
  words = kept.map(word => word[..])
  if age_named(words) is some(age) { return :visit(age) }
  if simple_command(words, context.game.age()) is some(command) { return command }

  [verb, ..] = words else fail Puzzlement.unknown_verb
  rest = words[1..]
  match verb {
    "look" | "l" | "examine" | "x" | "read" | "search" => :examine(context.examined(rest))
    "touch" | "feel" | "play" => :examine(context.target(rest))
    "open" | "unlock" => :open(context.target(before(rest, ["with"])))
    "climb" | "stand" => :climb(context.target(rest))
    "go" | "enter" | "crawl" | "squeeze" => :enter(context.target(rest))
    "get" if rest is ["on" | "onto", ..] => :climb(context.target(rest))
    "get" if rest is ["in" | "into" | "under" | "behind", ..] => :enter(context.target(rest))
    "take" | "lift" | "move" | "pull" if context.is_loose_board(rest) =>
      :examine(:spot(:under_board))
    "take" | "get" | "pick" | "grab" | "lift" => {
      :pick_up(context.thing(before(rest, ["from", "off", "out"])))
    }
    "hide" if rest is ["in" | "under" | "behind", ..] => :enter(context.target(rest))
    "put" | "hide" | "place" => context.placing(rest) else fail Puzzlement.missing_place
    "drop" | "leave" => context.placing(rest) else :drop(context.thing(rest))
    "move" | "push" | "pull" => context.placing(rest) else :shift(context.thing(rest))
    "post" => :put(context.thing(before(rest, prepositions)), :post_box)
    "use" | "turn" => context.using(before(rest, prepositions))
    "be" | "age" | "visit" => fail Puzzlement.no_such_age
    else => fail Puzzlement.unknown_verb
  }
}

fn simple_command(words: [Str], age: Age) -> Command? {
  match words {
    [] | ["look" | "l"] | ["look", "around" | "room"] => :look
    ["climb" | "up"] | ["climb" | "go" | "get", "up"] => :climb(:thing(:stool))
    ["down" | "out"] | ["get" | "go" | "climb" | "crawl", "down" | "out" | "off", ..] => :get_down
    ["hands" | "inventory" | "i"] => :inventory
    ["bigger" | "older" | "grow"] | ["be" | "get" | "grow", "bigger" | "older" | "up"] => {
      :visit(age.older() else fail Puzzlement.no_such_age)
    }
    ["smaller" | "younger"] | ["be" | "get" | "grow", "smaller" | "younger"] => {
      :visit(age.younger() else fail Puzzlement.no_such_age)
    }
    ["think" | "remember", ..] => :think
    ["hint" | "stuck"] => :hint
    ["ask" | "call" | "talk" | "shout", ..] => :ask
    ["measure", ..] | ["look" | "examine" | "x", "me" | "myself"] => :examine(:spot(:door_frame))
    ["help"] => :help
    ["quit" | "exit" | "bye"] => :quit
    else => none
  }
}

fn age_named(words: [Str]) -> Age? {
  match words {
    [word] | ["be" | "age" | "visit", word] => match word {
      "3" | "three" | "toddler" => :toddler
      "8" | "eight" | "child" | "schoolchild" => :child
      "15" | "fifteen" | "teen" | "teenager" => :teenager
      "44" | "forty-four" | "adult" => :adult
      else => none
    }
    else => none
  }
}

fn before(words: [Str], stops: [Str]) -> [Str] {
  words[..words.find_where(word => stops.has(word)) else words.size]
}

// Reads "THING in PLACE", or returns none if no place is given.
fn Context.placing(self, words: [Str]) -> Command? {
  if words is [.., "down"] | ["down", ..] { return :drop(@thing(words)) }
  split = try words.find_where(word => prepositions.has(word))
  thing = @thing(words[..split])
  match @target(words[split..]) {
    :spot(spot) => :put(thing, spot)
    :thing(other) if @is_at_hand(:thing(other)) => fail Puzzlement.not_a_place(other)
    :thing(_) => fail Puzzlement.no_such_thing
  }
}

// Also reads "THING in PLACE", as a hint words it, provided that the thing is there.
fn Context.examined(self, words: [Str]) -> Target {
  @target(words) catch :no_such_thing {
    what = before(words, prepositions)
    if 0 < what.size < words.size
        and @target(what) is :thing(thing)
        and @target(words[what.size..]) is :spot(spot)
        and @game.place(thing) == :at(spot) {
      return :thing(thing)
    }

    fail Puzzlement.no_such_thing
  }
}

// The board is part of a spot and not a thing, but people try to lift it.
fn Context.is_loose_board(self, words: [Str]) -> Bool {
  @answers_to(:spot(:under_board), words.filter(word => word != "up"))
}

fn Context.using(self, words: [Str]) -> Command {
  match @target(words) {
    :thing(:stool) => :climb(:thing(:stool))
    :thing(:key) => :open(:spot(:post_box))
    target => :examine(target)
  }
}

fn Context.thing(self, words: [Str]) -> Thing {
  match @target(words) {
    :thing(thing) => thing
    :spot(spot) => fail Puzzlement.cannot_move(spot)
  }
}

// These only say how the verb meets its object, as in "pick up" and "look inside".
const particles = [
  "in", "into", "inside", "on", "onto", "through", "up", "down", "top", "of", "back", "out", "with",
]

fn Context.target(self, phrase: [Str]) -> Target {
  words = phrase.filter(word => not particles.has(word))
  if words is [] { fail Puzzlement.missing_thing }
  if words is ["it"] { return :thing(@last else fail Puzzlement.missing_thing) }
  if words[0] is "under" | "behind" { return :spot(@hidden_by(words[0], @named(words[1..]))) }
  @named(words)
}

fn Context.hidden_by(self, side: Str, cover: Target) -> Spot {
  match (side, cover) {
    ("under", :spot(:bed)) => :under_bed
    ("under", :spot(:under_board)) => :under_board
    ("under", :spot(:corner | :rug)) if @game.notices(:under_board) => :under_board
    ("under", :thing(:trunk)) if @game.place(:trunk) == :at(:corner) => :corner
    ("behind", :spot(:wardrobe)) => :behind_wardrobe
    else => fail Puzzlement.nothing_there
  }
}

fn Context.named(self, words: [Str]) -> Target {
  // Whatever is named has been noticed, and each word for it is both known and earned.
  claim if succeeds and result is :spot(spot) { @game.notices(spot) }
  claim if succeeds {
    every word in words {
      knows_word(@game.age(), word)
        and (result.nouns(@game.mind).has(word) or result.describing_words(@game.mind).has(word))
    }
  }

  if words.is_empty() { fail Puzzlement.missing_thing }
  matches = Target.every().filter(target => @answers_to(target, words))
  if matches.is_empty() { fail Puzzlement.no_such_thing }
  if not words.all(word => knows_word(@game.age(), word)) { fail Puzzlement.unlearned_word }

  // Only what's at hand is offered as a choice, so that the question gives nothing away.
  at_hand = matches.filter(target => @is_at_hand(target))
  match (matches[..], at_hand[..]) {
    ([only], _) | (_, [only]) => only
    (_, []) => fail Puzzlement.no_such_thing
    else => fail Puzzlement.ambiguous(at_hand)
  }
}

fn Context.answers_to(self, target: Target, words: [Str]) -> Bool {
  if target is :spot(spot) and not @game.notices(spot) { return false }
  nouns = target.nouns(@game.mind)
  describing = target.describing_words(@game.mind)
  words.any(word => nouns.has(word)) and words.all(word => nouns.has(word) or describing.has(word))
}

fn Context.is_at_hand(self, target: Target) -> Bool {
  if target is :thing(thing) { @game.out_of_touch(thing) is none } else { true }
}
