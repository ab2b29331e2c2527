// Turns a typed line into a command. Any verb is accepted at any age, but a thing only answers to
// words that the character knows, and names that they've earned.
import ./body { Age }
import ./finds { Finds }
import ./game { Game }
import ./names { Target, owner_of }
import ./parser/words {
  can_be_in_name, is_cover, is_goal, is_link, is_little, is_little_noun, is_particle,
  is_preposition, is_source, name_words, telling_words,
}
import ./question { Question }
import ./recent { Recent, Role }
import ./room { Spot, Thing }
import ./rules { asks_fairly, is_in, is_in_view, is_to_be_seen, offers_only_what_is_known }
import ./vocabulary { knows_word }

pub type Command =
  | look
  | examine(Target)
  | open(Target)
  | pick_up(Thing)
  | put(Thing, Spot)
  | drop(Thing)
  | shift(Thing)
  | climb(Target)
  | enter(Target)
  | get_down
  | inventory
  | locate(List<Thing>)
  | locate_spot
  | visit(Age)
  | think
  | ask
  | hint
  | help
  | quit

pub type Puzzlement =
  | unknown_verb
  | missing_thing
  | missing_destination
  | unlearned_word
  | no_such_thing
  | not_there(Spot)
  | ambiguous(Question)
  | cannot_move(Spot)
  | thing_is_no_spot(Thing)
  | cannot_move_detail
  | detail_is_no_spot
  | no_hiding_spot
  | no_such_age

// A noun that fits several choices, and how many words of the line come after it.
type Doubt { choices: List<Target>, words_after: Size }

// `question` is what the last line was answered with, if that was "Which one?".
pub data Context {
  game: read Game,
  recent: Recent = Recent(),
  finds: Finds = Finds(),
  question: Question? = none,
}

pub fn parse(line: Str, context: Context) -> Command {
  claim if fails :ambiguous(question) and asks_fairly(context.game, context.question) {
    asks_fairly(context.game, question)
  }

  claim if succeeds { looks_only_at_what_is_in_view(context.game, result) }
  claim if succeeds { result != :open(:detail(:little_door)) }

  typed = telling_words(line)
  said = typed.map(word => word[..])
  words = context.finished_by(said) else context.spell_out_it(said)
  command_in(words.map(word => word[..]), context) catch Doubt(doubt) {
    end = words.size - doubt.words_after
    fail Puzzlement.ambiguous(Question {
      before: words[..end - 1],
      choices: doubt.choices,
      after: words[end..],
    })
  }
}

spec fn looks_only_at_what_is_in_view(game: Game, command: Command) -> Bool {
  if command is :examine(target) | :enter(target) | :open(target) and target is :detail(detail) {
    is_in_view(game, detail)
  }
}

fn command_in(words: [Str], context: Context) -> Command {
  claim if succeeds { looks_only_at_what_is_in_view(context.game, result) }
  claim if succeeds { result != :open(:detail(:little_door)) }
  claim if fails Doubt(doubt) { offers_only_what_is_known(context.game, doubt.choices) }

  claim if succeeds and words is ["where is", ..] {
    result is :locate(_) | :locate_spot | :examine(:detail(_))
  }

  // A doubt is only ever reported as a Doubt, which `parse` turns into the question.
  claim never (fails Puzzlement.ambiguous(_))

  if age_named(words) is some(age) { return :visit(age) }
  if context.fetched(words) is some(thing) { return :pick_up(thing) }
  if simple_command(words, context.game.age()) is some(command) { return command }

  [verb, ..] = words else fail Puzzlement.unknown_verb
  rest = words[1..]
  match verb {
    "look" | "l" | "examine" | "x" | "read" | "search" => :examine(context.located(rest))
    "touch" | "feel" | "play" => :examine(context.located(rest))
    "open" | "unlock" => context.opening(rest)
    "climb" | "stand" => :climb(context.located(rest))
    "go" | "enter" | "crawl" | "squeeze" => :enter(context.located(rest))
    "get" if rest is ["on" | "onto", ..] => :climb(context.located(rest))
    "get" if rest is [next, ..] and is_preposition(next) => :enter(context.located(rest))
    "take" | "get" | "pick" | "grab" | "lift" | "move" | "pull" if context.is_loose_board(rest) =>
      :examine(:spot(:under_board))
    "take" | "get" | "pick" | "grab" | "lift" => :pick_up(context.thing(rest))
    "hide" if rest is ["in" | "under" | "behind", ..] => :enter(context.located(rest))
    "hide" => context.hiding(rest)
    "put" | "place" =>
      context.placing(rest, needs_place: true) else fail Puzzlement.missing_destination
    "drop" | "leave" => context.placing(rest) else :drop(context.thing(rest))
    "move" | "push" | "pull" => context.placing(rest) else :shift(context.thing(rest))
    "post" => match context.placing(rest) {
      some(:put(thing, spot)) => :put(thing, spot)
      else => :put(context.thing(rest), :post_box)
    }
    "use" | "turn" => context.using(rest)
    "where is" => context.locating(rest)
    "be" | "age" | "visit" => fail Puzzlement.no_such_age
    else => fail Puzzlement.unknown_verb
  }
}

fn Context.words_for(self, target: Target) -> List<Text> { telling_words(target.name(@game.mind)) }

// The waiting command with the chosen name in it, or none if this line is no answer.
fn Context.finished_by(self, reply: [Str]) -> List<Text>? {
  question = try @question
  choices = question.choices_fitting(@game.mind, reply)
  if choices.size > 1 { fail Puzzlement.ambiguous(Question { ..question, choices }) }
  question.before + @words_for(try choices.first()) + question.after
}

// Puts a name in place of each "it", so that the line can only do what it would with that name. An
// "it" with nothing to stand for is left as it is.
fn Context.spell_out_it(self, words: [Str]) -> List<Text> {
  var in_full = List<Text>()
  for at, role in roles(words) {
    if at > 0 and words[at] == "it" and @recent.meaning(role, words[at - 1]) is some(target) {
      in_full.append(@words_for(target))
    } else {
      in_full.push(words[at])
    }
  }

  in_full
}

// The verbs that can be told where a thing is to go, and the others that are about one.
const placing_verbs = ["put", "hide", "place", "drop", "leave", "move", "push", "pull", "post"]
const handling_verbs = ["take", "get", "pick", "grab", "lift", "read", "use", "turn", "where is"]

// The part that "it" would play in place of each word.
fn roles(words: [Str]) -> List<Role> {
  [verb, ..] = words else return []
  moves_me = words is ["get" | "hide", next, ..] and is_preposition(next)
  places = placing_verbs.has(verb) and not moves_me
  handles = places or (handling_verbs.has(verb) and not moves_me)
  object = 1 + (words[1..].find_where(word => not is_particle(word)) else words.size)
  link = if places or verb is "use" | "turn" {
    destination_link(words) else words.size
  } else {
    words.size
  }

  List.filled_by(words.size, at => {
    if at > link { Role.destination } else if handles and at == object { :handled } else { :other }
  })
}

// The first link that could lead to where a thing is to go. The one in "from under the bed" can't.
fn destination_link(words: [Str]) -> Size? {
  var follows_from = false
  for at, word in words {
    if is_goal(word) or (is_preposition(word) and not follows_from) { return at }
    follows_from = word == "from" or (follows_from and is_little(word))
  }

  none
}

fn simple_command(words: [Str], age: Age) -> Command? {
  match words {
    [] | ["look" | "l"] | ["look", "around" | "room"] => :look
    ["climb" | "up"] | ["climb" | "go" | "get", "up"] => :climb(:thing(:stool))
    ["down" | "out"] | ["get" | "go" | "climb" | "crawl", "down" | "out" | "off", ..] => :get_down
    ["hands" | "inventory" | "i"] => :inventory
    ["bigger" | "older" | "grow"] | ["be" | "get" | "grow", "bigger" | "older" | "up"] => {
      :visit(age.older() else fail Puzzlement.no_such_age)
    }
    ["smaller" | "younger"] | ["be" | "get" | "grow", "smaller" | "younger"] => {
      :visit(age.younger() else fail Puzzlement.no_such_age)
    }
    ["think" | "remember", ..] => :think
    ["hint" | "stuck"] => :hint
    ["ask" | "call" | "talk" | "shout", ..] => :ask
    ["measure", ..] | ["look" | "examine" | "x", "me" | "myself"] => :examine(:spot(:door_frame))
    ["help"] => :help
    ["quit" | "exit" | "bye"] => :quit
    else => none
  }
}

fn age_named(words: [Str]) -> Age? {
  name = if words is ["be" | "age" | "visit", ..] { words[1..] } else { words }
  match name {
    ["3" | "three" | "toddler"] => :toddler
    ["8" | "eight" | "child" | "schoolchild"] => :child
    ["15" | "fifteen" | "teen" | "teenager"] => :teenager
    ["44" | "forty-four" | "adult"] | ["forty", "four"] => :adult
    else => none
  }
}

fn before(words: [Str], is_stop: fn(Str) -> Bool) -> [Str] {
  from words

  words[..words.find_where(word => is_stop(word)) else words.size]
}

// Reads "THING in PLACE" or "THING to PLACE", or returns none if no place is given. Where the thing
// is can come after its name, or last, as in "to the table from the bed".
fn Context.placing(self, words: [Str], needs_place: Bool = false) -> Command? {
  claim if succeeds { result is none or result is some(:put(_, _) | :drop(_)) }
  claim if fails Doubt(doubt) { offers_only_what_is_known(@game, doubt.choices) }
  claim never (fails Puzzlement.ambiguous(_))

  says_down = words is [.., "down"] | ["down", ..]
  split = @destination_start(words, needs_place and not says_down) else {
    return if says_down { :drop(@thing(words)) } else { none }
  }

  (what, rest) = (words[..split], words[split..])
  name = first_part(rest)
  end = name.size + before(rest[name.size..], is_source).size

  // A detail's name can have "from" in it, as "the river from the windowsill" does.
  if not has_a_name(rest[end..]) or @only_fits_details(without_cover(name)) {
    return :put(@thing(what, rest.size), @destination(rest))
  }

  thing = movable(@found_in(@spot_named(rest[end..]), what, rest.size))
  :put(thing, @destination(rest[..end], rest.size - end))
}

fn Context.hiding(self, words: [Str]) -> Command {
  command = @placing(words, needs_place: true) else fail Puzzlement.missing_destination

  // "Under the bed on the floor" mustn't bring a thing out from under the bed.
  if command is :put(_, spot) and not spot.hides and before(words, is_source).has("under") {
    fail Puzzlement.no_hiding_spot
  }

  command
}

// Where a line starts to say where its thing is to go, or what it's used on. Of two places, as in
// "the book on the bed in the cave", that's the second.
fn Context.destination_start(self, words: [Str], needs_place: Bool = false) -> Size? {
  link = try destination_link(words)
  start = @first_name(words, min(link, first_part(words).size)).size
  phrase = words[start..]
  first = first_part(phrase)
  if first.size == phrase.size or has_a_goal(first) { return max(start, link) }

  end = start + (@place_size(phrase) else return max(start, link))
  if destination_link(first) is none {
    // The first place came after a word such as "from", so the thing isn't going there.
    if destination_link(words[end..]) is not none { return end }

    // "From the keyhole in the box" is one place, unless the verb can't do without another.
    return if needs_place { words.find_last_where(word => is_preposition(word)) } else { none }
  }

  has_second_place = destination_link(first_part(words[end..])) is not none
  if has_second_place and not @is_about_something_else(phrase) { end } else { max(start, link) }
}

// Whether a phrase only seems to start with a place of its own. "The marks" are the door frame, but
// not in "the marks on the wardrobe". In "under the bear on the rug", it's the bear that's on it.
fn Context.is_about_something_else(self, phrase: [Str]) -> Bool {
  first = first_part(phrase)
  (first.has("under") and @spot_meant(first) == :corner) or Target.details().any(target => {
    @is_named_by(target, name_words(first)) and @is_named_by(target, name_words(phrase))
  })
}

// Reads where a thing is to go, such as "in the cave".
fn Context.destination(self, phrase: [Str], words_after: Size = 0) -> Spot {
  // What's put under something is never left out in the open.
  claim if succeeds and phrase.has("under") { result.hides }
  claim if fails Doubt(doubt) { offers_only_what_is_known(@game, doubt.choices) }
  claim never (fails Puzzlement.ambiguous(_))

  if phrase.has("it") { fail Puzzlement.missing_destination }
  spot: Spot = match @located(phrase, words_after) {
    :spot(spot) => spot
    :thing(other) if @is_at_hand(:thing(other)) => fail Puzzlement.thing_is_no_spot(other)
    :thing(_) => fail Puzzlement.no_such_thing
    // The top is the side of the wardrobe that holds things.
    :detail(:wardrobe_top) => :wardrobe
    :detail(_) => fail Puzzlement.detail_is_no_spot
  }

  if spot.hides or not phrase.has("under") { return spot }

  // A look under the trunk shows the corner, but only the hollow there can hide a thing.
  if spot == :corner and @game.notices(:under_board) { return :under_board }
  fail Puzzlement.no_hiding_spot
}

// The words before the link. A detail's name has a link of its own, so it can run on to a later
// one, as in "put the sawdust in the rug on the desk".
fn Context.first_name(self, words: [Str], link: Size) -> [Str] {
  start = name_words(words[..link])
  if @matching(start, none).any(target => target is not :detail(_) and @is_at_hand(target)) {
    return words[..link]
  }

  var size = link
  for target in Target.details().filter(target => @is_named_by(target, start)) {
    known =
      target.describing_words(@game.mind, words) + target.nouns(@game.mind).map(noun => "{noun}")
    other = words.find_where(word => not (known.has(word) or is_particle(word))) else return words
    size = max(size, words[..=other].find_last_where(word => is_link(word)) else link)
  }

  words[..size]
}

fn has_a_goal(words: [Str]) -> Bool { words.any(word => is_goal(word)) }

// The first name with the links that lead to it, such as "from the bed" in "from the bed to me".
fn first_part(words: [Str]) -> [Str] {
  name = words.find_where(word => not is_little(word)) else return words
  words[..name + (words[name..].find_where(word => is_link(word)) else words.size - name)]
}

// Also reads "THING in PLACE" and "THING from PLACE", which only mean a thing that's there.
fn Context.located(self, phrase: [Str], words_after: Size = 0) -> Target {
  claim if succeeds and result is :detail(detail) { is_in_view(@game, detail) }
  claim if fails Doubt(doubt) { offers_only_what_is_known(@game, doubt.choices) }
  claim never (fails Puzzlement.ambiguous(_))

  words = phrase[phrase.find_where(word => not is_particle(word)) else phrase.size..]
  target = @target(phrase, words_after: words_after) catch Puzzlement.no_such_thing {
    return @in_place(words, words_after)
  }

  // "The fish in the keyhole" is the key, if it's there, and not the fish that's painted over it.
  if target is :detail(_) {
    @in_place(words, words_after) catch Puzzlement(_) { target }
  } else {
    target
  }
}

fn Context.in_place(self, words: [Str], words_after: Size) -> Target {
  name = without_cover(words)
  place = name[
    @first_name(name, before(name, word => is_preposition(word) or is_source(word)).size).size..
  ]
  if place.size == name.size or not has_a_name(place) { fail Puzzlement.no_such_thing }
  @found_in(
    @spot_named(place, words_after),
    words[..words.size - place.size],
    place.size + words_after,
  )
}

// In "under the trunk", "under" leads to the name, and doesn't say where anything is.
fn without_cover(words: [Str]) -> [Str] {
  if words is [first, ..] and is_cover(first) { words[1..] } else { words }
}

fn Context.found_in(self, spot: Spot, what: [Str], words_after: Size) -> Target {
  claim if succeeds and result is :thing(thing) { is_in(@game, thing, spot) }
  claim if succeeds and result is :detail(detail) { is_in_view(@game, detail) }
  claim if fails Doubt(doubt) { offers_only_what_is_known(@game, doubt.choices) }
  claim never (fails Puzzlement.ambiguous(_))

  @target(what, within: spot, words_after: words_after) catch Puzzlement.no_such_thing {
    if @only_fits_details(without_cover(what)) { fail Puzzlement.no_such_thing }
    fail Puzzlement.not_there(spot)
  }
}

// Reads where a thing is said to be.
fn Context.spot_named(self, phrase: [Str], words_after: Size = 0) -> Spot {
  claim if fails Doubt(doubt) { offers_only_what_is_known(@game, doubt.choices) }
  claim never (fails Puzzlement.ambiguous(_))

  target = @target(phrase, words_after: words_after) catch Puzzlement.no_such_thing {
    if @place_size(phrase) != phrase.size { fail Puzzlement.no_such_thing }
    name = first_part(phrase)
    @target(name, words_after: words_after + phrase.size - name.size)
  }

  if target is :spot(spot) { spot } else { fail Puzzlement.no_such_thing }
}

// How many of the first words name one spot, or none if they name no spot. A name can go on to say
// where the spot itself is, as in "the crack behind the giant".
fn Context.place_size(self, words: [Str]) -> Size? {
  var size = first_part(words).size
  spot = try @spot_meant(words[..size])
  while size < words.size {
    part = first_part(words[size..])

    // "In the box through the slot" is one place, but "on the bed to the bed" is two.
    if has_a_goal(part) and not part.has("through") { break }
    if has_a_name(part) and not @lies_within(:spot(spot), @spot_meant(part) else break) { break }
    size += part.size
  }

  size
}

// This only helps to divide a line, so a doubt is left to be asked about later.
fn Context.spot_meant(self, phrase: [Str]) -> Spot? {
  target = @target(phrase) catch failure {
    if failure is Doubt(doubt) { try doubt.choices.first() } else { return none }
  }

  if target is :spot(spot) { spot } else { none }
}

// Whether or not they answer now.
fn Context.only_fits_details(self, phrase: [Str]) -> Bool {
  words = name_words(phrase)
  Target.details().any(target => @is_named_by(target, words))
    and not Target.things_and_spots().any(target => @is_named_by(target, words))
}

// Reads "get down THING" or "get out THING". With anything else, it's the character who moves.
fn Context.fetched(self, words: [Str]) -> Thing? {
  claim if fails Doubt(doubt) { offers_only_what_is_known(@game, doubt.choices) }
  claim never (fails Puzzlement.ambiguous(_))

  ["get", "down" | "out", next, ..] = words else return none
  rest = words[2..]
  if is_particle(next) or Spot.all.any(spot => @answers_to(:spot(spot), rest)) { return none }
  if @only_fits_details(before(rest, is_source)) { return @thing(rest) }
  target = @located(rest) catch Puzzlement(puzzlement) {
    named = @matching(name_words(first_part(rest)), none)
    if puzzlement is :not_there(_) and named.any(target => @can_fetch(target)) { fail puzzlement }
    return none
  }

  if target is :detail(_) or @can_fetch(target) { movable(target) } else { none }
}

fn Context.can_fetch(self, target: Target) -> Bool {
  target is :thing(thing) and thing != :stool and not @is_missing(target)
}

// The board is part of a spot and not a thing, but people try to lift it.
fn Context.is_loose_board(self, words: [Str]) -> Bool {
  not words.any(word => is_little_noun(word))
    and @answers_to(:spot(:under_board), name_words(first_part(words)))
    and ((@located(words) == :spot(:under_board)) catch _ { false })
}

// Reads "TARGET", or "TARGET with KEY".
fn Context.opening(self, words: [Str]) -> Command {
  what = before(words, word => word == "with")
  if what.size < words.size and @located(words[what.size..]) != :thing(:key) {
    fail Puzzlement.unknown_verb
  }

  :open(what_opens(@located(what, words.size - what.size)))
}

// To open the little door is to open the post box.
fn what_opens(target: Target) -> Target {
  if target == :detail(:little_door) { :spot(:post_box) } else { target }
}

// Reads "TOOL", or "TOOL on TARGET".
fn Context.using(self, words: [Str]) -> Command {
  tool = words[..@destination_start(words) else words.size]
  if words[tool.size..].has("it") {
    _ = @located(tool, words.size - tool.size)
    fail Puzzlement.missing_destination
  }

  used_on: Target? = if tool.size < words.size { @located(words[tool.size..]) } else { none }
  match @located(tool, words.size - tool.size) {
    :thing(:stool) => :climb(:thing(:stool))
    :thing(:key) if @game.notices(:keyhole) => :open(what_opens(used_on else :spot(:post_box)))
    target => :examine(target)
  }
}

// Reads the name after "where is". If it fits no thing, it means what it would after "look at".
fn Context.locating(self, phrase: [Str]) -> Command {
  things = @things_named(phrase)
  if not things.is_empty() { return :locate(things) }
  target = @located(phrase) catch Puzzlement(puzzlement) {
    if puzzlement is :missing_thing | :unlearned_word { fail puzzlement }
    return :locate([])
  }

  match target {
    :thing(thing) => :locate([thing])
    :spot(_) => :locate_spot
    :detail(_) => :examine(target)
  }
}

// All that "THING" or "THING in PLACE" fits, of those that have come by now, in reach or not.
fn Context.things_named(self, phrase: [Str]) -> List<Thing> {
  link = phrase.find_where(word => is_link(word)) else phrase.size
  words = name_words(phrase[..link])
  if not words.all(word => knows_word(@game.age(), word)) { return [] }
  things = Thing.all.filter(thing => @game.has_come(thing) and @is_named_by(:thing(thing), words))
  if link == phrase.size { return things }
  spot = @spot_named(phrase[link..]) catch _ { return [] }
  things.filter(thing => @lies_in(thing, spot))
}

fn Context.thing(self, words: [Str], words_after: Size = 0) -> Thing {
  movable(@located(words, words_after))
}

fn movable(target: Target) -> Thing {
  match target {
    :thing(thing) => thing
    :spot(spot) => fail Puzzlement.cannot_move(spot)
    :detail(_) => fail Puzzlement.cannot_move_detail
  }
}

fn has_a_name(phrase: [Str]) -> Bool { phrase.any(word => not is_little(word)) }

// `words_after` counts the line's words after the phrase, to tell where a short answer would go.
fn Context.target(self, phrase: [Str], within: Spot? = none, words_after: Size = 0) -> Target {
  claim if succeeds and result is :thing(thing) and within is some(spot) {
    is_in(@game, thing, spot)
  }

  claim if succeeds and result is :detail(detail) { is_in_view(@game, detail) }
  claim if fails Doubt(doubt) { offers_only_what_is_known(@game, doubt.choices) }
  claim never (fails Puzzlement.ambiguous(_))

  last = phrase.find_last_where(word => can_be_in_name(word)) else fail Puzzlement.missing_thing
  after_name = words_after + phrase.size - 1 - last
  first = phrase.find_where(word => not is_particle(word)) else {
    if not phrase.has("the") { fail Puzzlement.missing_thing }
    return @named(name_words(phrase), within, after_name)
  }

  if phrase.last_where(word => not is_particle(word)) == "it" { fail Puzzlement.missing_thing }
  words = phrase[first..]
  name = without_cover(words)
  target =
    @named(name_words(if name.size < words.size { name } else { phrase }), within, after_name)
  if @says_where(name, target) { fail Puzzlement.no_such_thing }
  if name.size < words.size { :spot(@hidden_by(words[0], target)) } else { target }
}

// Whether the words say where something is, and only happen to fit the target as well.
fn Context.says_where(self, words: [Str], target: Target) -> Bool {
  link = words.find_where(word => is_link(word)) else return false
  match target {
    // "The book on the boat" isn't the boat book.
    :thing(_) => Spot.all.any(spot => @answers_to(:spot(spot), name_words(words[link..])))
    :spot(_) => false
    // A detail comes before its owner, so "the book in the box" isn't the box in the exercise book.
    :detail(_) => not @is_named_by(target, name_words(words[..link]))
  }
}

fn Context.hidden_by(self, cover: Str, target: Target) -> Spot {
  match (cover, target) {
    ("under", :spot(:bed)) => :under_bed
    ("under", :spot(:under_board)) => :under_board
    ("under", :spot(:corner | :rug)) if @game.notices(:under_board) => :under_board
    ("under", :thing(:trunk)) if @game.place(:trunk) == :at(:corner) => :corner
    ("behind", :spot(:wardrobe)) => :behind_wardrobe
    else => fail Puzzlement.no_hiding_spot
  }
}

fn Context.named(self, words: [Str], within: Spot?, words_after: Size) -> Target {
  // Whatever is named has been noticed, and each word for it is both known and earned.
  claim if succeeds and result is :spot(spot) { @game.notices(spot) }
  claim if succeeds and result is :thing(thing) { is_to_be_seen(@game, thing) }
  claim if succeeds and result is :detail(detail) { is_in_view(@game, detail) }
  claim if succeeds {
    every word in words {
      knows_word(@game.age(), word)
        and (result.nouns(@game.mind).has(word)
          or result.describing_words(@game.mind, words).has(word)
          or word is "top" | "back")
    }
  }

  claim if succeeds and result is :thing(thing) and within is some(spot) {
    is_in(@game, thing, spot)
  }

  claim if fails Doubt(doubt) { offers_only_what_is_known(@game, doubt.choices) }

  if words.is_empty() { fail Puzzlement.missing_thing }
  matches = @of_it_if_any(@matching(words, within))
  if matches.all(target => @is_hidden_in_this_visit(target)) { fail Puzzlement.no_such_thing }
  if not words.all(word => knows_word(@game.age(), word)) { fail Puzzlement.unlearned_word }

  // Only what's at hand is offered as a choice, so that the question gives nothing away.
  at_hand = matches.filter(target => @is_at_hand(target))
  match (matches[..], at_hand[..]) {
    // A thing that's hidden or absent is refused here, just as a word that means nothing is.
    ([only], _) if not @is_missing(only) => only
    (_, [only]) => only
    (_, []) => fail Puzzlement.no_such_thing
    else => fail Doubt { choices: at_hand, words_after }
  }
}

// A name only means a detail if it fits no spot, and no thing that's at hand.
fn Context.matching(self, words: [Str], within: Spot?) -> List<Target> {
  claim every target in result { @answers_to(target, words) }
  claim every target in result {
    if target is :thing(thing) and within is some(spot) { is_in(@game, thing, spot) }
  }

  matches = Target.things_and_spots()
    .filter(target => @answers_to(target, words) and @lies_within(target, within))
  if matches.any(target => @is_at_hand(target)) { return matches }
  details =
    Target.details().filter(target => @answers_to(target, words) and @lies_within(target, within))
  if details.is_empty() { matches } else { details }
}

// Among several details, those of whatever "look at it" would show come first.
fn Context.of_it_if_any(self, matches: List<Target>) -> List<Target> {
  claim every target in result { matches.has(target) }

  it = @recent.latest else return matches
  owned = matches.filter(target => target is :detail(detail) and owner_of(detail) == it)
  if owned.is_empty() { matches } else { owned }
}

fn Context.answers_to(self, target: Target, words: [Str]) -> Bool {
  if target is :spot(spot) and not @game.notices(spot) { return false }
  if target is :detail(detail) and not @game.shows(detail) { return false }
  @is_named_by(target, words)
}

fn Context.is_named_by(self, target: Target, words: [Str]) -> Bool {
  nouns = target.nouns(@game.mind)
  if not words.any(word => nouns.has(word)) { return false }
  if words.size == 1 { return true }
  describing = target.describing_words(@game.mind, words)
  words.all(word => nouns.has(word) or describing.has(word) or is_little_noun(word))
}

// Whether the target is the spot or a part of it, a thing that can be found there, or a detail of
// the spot or of such a thing. With no spot, anything will do.
fn Context.lies_within(self, target: Target, within: Spot?) -> Bool {
  spot = within else return true
  if target is :spot(part) {
    return counts_as(part, spot) or (part == :under_board and spot == :corner)
  }

  whole: Target? = if target is :detail(detail) { owner_of(detail) } else { target }
  whole == :spot(spot)
    or (whole is some(:thing(thing)) and not @is_missing(:thing(thing)) and @lies_in(thing, spot))
}

fn Context.lies_in(self, thing: Thing, spot: Spot) -> Bool {
  @game.place(thing) is :at(place) and counts_as(place, spot)
}

fn counts_as(place: Spot, spot: Spot) -> Bool {
  place == spot or (place == :keyhole and spot == :post_box)
}

fn Context.is_missing(self, target: Target) -> Bool {
  target is :thing(thing) and @game.out_of_touch(thing) == :not_here
}

// Whether the target is a thing that has come by now, but that I mustn't be told of.
fn Context.is_hidden_in_this_visit(self, target: Target) -> Bool {
  target is :thing(thing) and @game.has_come(thing) and not @finds.can_locate(@game, thing)
}

fn Context.is_at_hand(self, target: Target) -> Bool {
  if target is :thing(thing) { @game.out_of_touch(thing) is none } else { true }
}
