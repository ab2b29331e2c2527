// Chooses the command that a line stands for.
part of parser

fn command_in(words: [Str], context: Context) -> Command {
  claim if succeeds { looks_only_at_what_is_in_view(context.game, result) }
  claim if succeeds { result != :open(:detail(:little_door)) }
  claim if fails Doubt(doubt) { offers_only_what_is_known(context.game, doubt.choices) }

  claim if succeeds and words is ["where is", ..] {
    result is :locate(_) | :locate_spot | :examine(:detail(_))
  }

  // A doubt is only ever reported as a Doubt, which `parse` turns into the question.
  claim never (fails Puzzlement.ambiguous(_))

  if age_named(words) is some(age) { return :visit(age) }
  if context.fetched(words) is some(thing) { return :pick_up(thing) }
  if simple_command(words, context.game.age()) is some(command) { return command }

  [verb, ..] = words else fail Puzzlement.unknown_verb
  rest = words[1..]
  match verb {
    "look" | "l" | "examine" | "x" | "read" | "search" => :examine(context.read_target(rest))
    "touch" | "feel" | "play" => :examine(context.read_target(rest))
    "open" | "unlock" => context.open_command(rest)
    "climb" | "stand" => :climb(context.read_target(rest))
    "go" | "enter" | "crawl" | "squeeze" => :enter(context.read_target(rest))
    "get" if rest is ["on" | "onto", ..] => :climb(context.read_target(rest))
    "get" if rest is [next, ..] and is_preposition(next) => :enter(context.read_target(rest))
    "take" | "get" | "pick" | "grab" | "lift" | "move" | "pull" if context.is_loose_board(rest) =>
      :examine(:spot(:under_board))
    "take" | "get" | "pick" | "grab" | "lift" => :pick_up(context.read_thing(rest))
    "hide" if rest is ["in" | "under" | "behind", ..] => :enter(context.read_target(rest))
    "hide" => context.hide_command(rest)
    "put" | "place" =>
      context.put_command(rest, needs_place: true) else fail Puzzlement.missing_destination
    "drop" | "leave" => context.put_command(rest) else :drop(context.read_thing(rest))
    "move" | "push" | "pull" => context.put_command(rest) else :shift(context.read_thing(rest))
    "post" => match context.put_command(rest) {
      some(:put(thing, spot)) => :put(thing, spot)
      else => :put(context.read_thing(rest), :post_box)
    }
    "use" | "turn" => context.use_command(rest)
    "where is" => context.where_is_command(rest)
    "be" | "age" | "visit" => fail Puzzlement.no_such_age
    else => fail Puzzlement.unknown_verb
  }
}

fn simple_command(words: [Str], age: Age) -> Command? {
  match words {
    [] | ["look" | "l"] | ["look", "around" | "room"] => :look
    ["climb" | "up"] | ["climb" | "go" | "get", "up"] => :climb(:thing(:stool))
    ["down" | "out"] | ["get" | "go" | "climb" | "crawl", "down" | "out" | "off", ..] => :get_down
    ["hands" | "inventory" | "i"] => :inventory
    ["bigger" | "older" | "grow"] | ["be" | "get" | "grow", "bigger" | "older" | "up"] => {
      :visit(age.older() else fail Puzzlement.no_such_age)
    }
    ["smaller" | "younger"] | ["be" | "get" | "grow", "smaller" | "younger"] => {
      :visit(age.younger() else fail Puzzlement.no_such_age)
    }
    ["think" | "remember", ..] => :think
    ["hint" | "stuck"] => :hint
    ["ask" | "call" | "talk" | "shout", ..] => :ask
    ["measure", ..] | ["look" | "examine" | "x", "me" | "myself"] => :examine(:spot(:door_frame))
    ["help"] => :help
    ["quit" | "exit" | "bye"] => :quit
    else => none
  }
}

fn age_named(words: [Str]) -> Age? {
  name = if words is ["be" | "age" | "visit", ..] { words[1..] } else { words }
  match name {
    ["3" | "three" | "toddler"] => :toddler
    ["8" | "eight" | "child" | "schoolchild"] => :child
    ["15" | "fifteen" | "teen" | "teenager"] => :teenager
    ["44" | "forty-four" | "adult"] | ["forty", "four"] => :adult
    else => none
  }
}

// Reads "THING in PLACE" or "THING to PLACE", or returns none if no place is given. Where the thing
// is can come after its name, or last, as in "to the table from the bed".
fn Context.put_command(self, words: [Str], needs_place: Bool = false) -> Command? {
  claim if succeeds { result is none or result is some(:put(_, _) | :drop(_)) }
  claim if fails Doubt(doubt) { offers_only_what_is_known(@game, doubt.choices) }
  claim never (fails Puzzlement.ambiguous(_))

  says_down = words is [.., "down"] | ["down", ..]
  split = @destination_start(words, needs_place and not says_down) else {
    return if says_down { :drop(@read_thing(words)) } else { none }
  }

  (what, rest) = (words[..split], words[split..])
  name = first_part(rest)
  end = name.size + before(rest[name.size..], is_source).size

  // A detail's name can have "from" in it, as "the river from the windowsill" does.
  if not has_a_name(rest[end..]) or @only_fits_details(without_cover(name)) {
    return :put(@read_thing(what, rest.size), @read_destination(rest))
  }

  thing = movable(@read_name_in(@read_whereabouts(rest[end..]), what, rest.size))
  :put(thing, @read_destination(rest[..end], rest.size - end))
}

fn Context.hide_command(self, words: [Str]) -> Command {
  command = @put_command(words, needs_place: true) else fail Puzzlement.missing_destination

  // "Under the bed on the floor" mustn't bring a thing out from under the bed.
  if command is :put(_, spot) and not spot.hides and before(words, is_source).has("under") {
    fail Puzzlement.no_hiding_spot
  }

  command
}

// Reads "get down THING" or "get out THING". With anything else, it's the character who moves.
fn Context.fetched(self, words: [Str]) -> Thing? {
  claim if fails Doubt(doubt) { offers_only_what_is_known(@game, doubt.choices) }
  claim never (fails Puzzlement.ambiguous(_))

  ["get", "down" | "out", next, ..] = words else return none
  rest = words[2..]
  if is_particle(next) or Spot.all.any(spot => @answers_to(:spot(spot), rest)) { return none }
  if @only_fits_details(before(rest, is_source)) { return @read_thing(rest) }
  target = @read_target(rest) catch Puzzlement(puzzlement) {
    named = @matching(name_words(first_part(rest)), none)
    if puzzlement is :not_there(_) and named.any(target => @can_fetch(target)) { fail puzzlement }
    return none
  }

  if target is :detail(_) or @can_fetch(target) { movable(target) } else { none }
}

fn Context.can_fetch(self, target: Target) -> Bool {
  target is :thing(thing) and thing != :stool and not @is_missing(target)
}

// The board is part of a spot and not a thing, but people try to lift it.
fn Context.is_loose_board(self, words: [Str]) -> Bool {
  not words.any(word => is_little_noun(word))
    and @answers_to(:spot(:under_board), name_words(first_part(words)))
    and ((@read_target(words) == :spot(:under_board)) catch _ { false })
}

// Reads "TARGET", or "TARGET with KEY".
fn Context.open_command(self, words: [Str]) -> Command {
  what = before(words, word => word == "with")
  if what.size < words.size and @read_target(words[what.size..]) != :thing(:key) {
    fail Puzzlement.unknown_verb
  }

  :open(what_opens(@read_target(what, words.size - what.size)))
}

// To open the little door is to open the post box.
fn what_opens(target: Target) -> Target {
  if target == :detail(:little_door) { :spot(:post_box) } else { target }
}

// Reads "TOOL", or "TOOL on TARGET".
fn Context.use_command(self, words: [Str]) -> Command {
  tool = words[..@destination_start(words) else words.size]
  if words[tool.size..].has("it") {
    _ = @read_target(tool, words.size - tool.size)
    fail Puzzlement.missing_destination
  }

  used_on: Target? = if tool.size < words.size { @read_target(words[tool.size..]) } else { none }
  match @read_target(tool, words.size - tool.size) {
    :thing(:stool) => :climb(:thing(:stool))
    :thing(:key) if @game.notices(:keyhole) => :open(what_opens(used_on else :spot(:post_box)))
    target => :examine(target)
  }
}

// Reads the name after "where is". If it fits no thing, it means what it would after "look at".
fn Context.where_is_command(self, phrase: [Str]) -> Command {
  things = @things_named(phrase)
  if not things.is_empty() { return :locate(things) }
  target = @read_target(phrase) catch Puzzlement(puzzlement) {
    if puzzlement is :missing_thing | :unlearned_word { fail puzzlement }
    return :locate([])
  }

  match target {
    :thing(thing) => :locate([thing])
    :spot(_) => :locate_spot
    :detail(_) => :examine(target)
  }
}

// All that "THING" or "THING in PLACE" fits, of those that have come by now, in reach or not.
fn Context.things_named(self, phrase: [Str]) -> List<Thing> {
  link = phrase.find_where(word => is_link(word)) else phrase.size
  words = name_words(phrase[..link])
  if not words.all(word => knows_word(@game.age(), word)) { return [] }
  things = Thing.all.filter(thing => @game.has_come(thing) and @is_named_by(:thing(thing), words))
  if link == phrase.size { return things }
  spot = @read_whereabouts(phrase[link..]) catch _ { return [] }
  things.filter(thing => @lies_in(thing, spot))
}
