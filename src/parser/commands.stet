// Chooses the command that a line stands for.
part of parser

fn command_in(line: Span, context: Context) -> Command {
  claim if succeeds { looks_only_at_what_is_in_view(context.game, result) }
  claim if succeeds { result != :open(:detail(:little_door)) }
  claim if fails Question(asked) { offers_only_what_is_known(context.game, asked.choices) }

  claim if succeeds and line.words is ["where is", ..] {
    result is :locate(_) | :locate_spot | :examine(:detail(_))
  }

  if age_named(line.words) is some(age) { return :visit(age) }
  Sentence { verb, object } = sentence_in(line)
  if verb.lifts_the_board and context.is_loose_board(object) {
    return :examine(:spot(:under_board))
  }

  match verb {
    :examine | :study => :examine(context.read_target(object))
    :open => context.open_command(object)
    :climb => :climb(context.read_target(object))
    :enter => :enter(context.read_target(object))
    :pick_up => :pick_up(context.read_thing(object))
    :fetch => if context.fetched(object) is some(thing) { :pick_up(thing) } else { :get_down }
    :put => context.put_command(object, needs_spot: true) else fail Puzzlement.missing_destination
    :hide | :hide_on => context.hide_command(object)
    :drop => context.put_command(object) else :drop(context.read_thing(object))
    :push | :pull => context.put_command(object) else :shift(context.read_thing(object))
    :post => match context.put_command(object) {
      some(:put(thing, spot)) => :put(thing, spot)
      else => :put(context.read_thing(object), :post_box)
    }
    :use => context.use_command(object)
    :where_is => context.where_is_command(object)
    :be => fail Puzzlement.no_such_age
    :think => :think
    :ask => :ask
    :measure => :examine(:spot(:door_frame))
    :look_around => :look
    :climb_stool => :climb(:thing(:stool))
    :get_down => :get_down
    :grow_older => :visit(context.game.age().older() else fail Puzzlement.no_such_age)
    :grow_younger => :visit(context.game.age().younger() else fail Puzzlement.no_such_age)
    :inventory => :inventory
    :hint => :hint
    :help => :help
    :quit => :quit
    :unknown => fail Puzzlement.unknown_verb
  }
}

fn age_named(words: [Str]) -> Age? {
  name = if words is [first, ..] and Verb.be.words.has(first) { words[1..] } else { words }
  match name {
    ["3" | "three" | "toddler"] => :toddler
    ["8" | "eight" | "child" | "schoolchild"] => :child
    ["15" | "fifteen" | "teen" | "teenager"] => :teenager
    ["44" | "forty-four" | "adult"] | ["forty", "four"] => :adult
    else => none
  }
}

// Reads "THING in SPOT", "THING to SPOT" or "THING down". With anything else, it returns none.
fn Context.put_command(self, span: Span, needs_spot: Bool = false) -> Command? {
  claim if succeeds { result is none or result is some(:put(_, _) | :drop(_)) }
  claim if fails Question(asked) { offers_only_what_is_known(@game, asked.choices) }

  says_down = span.words is [.., "down"] | ["down", ..]
  move = @divide_move(span, needs_spot and not says_down) else {
    return if says_down { :drop(@read_thing(span)) } else { none }
  }

  thing = if move.whereabouts is some(whereabouts) {
    movable(@read_name_in(@read_whereabouts(whereabouts), move.thing))
  } else {
    @read_thing(move.thing)
  }

  :put(thing, @read_destination(move.destination))
}

fn Context.hide_command(self, span: Span) -> Command {
  command = @put_command(span, needs_spot: true) else fail Puzzlement.missing_destination

  // "Under the bed on the floor" mustn't bring a thing out from under the bed.
  if command is :put(_, spot) and not spot.hides and span.up_to(is_source).has("under") {
    fail Puzzlement.no_hiding_spot
  }

  command
}

// Reads the thing after "get down" or "get out". With anything else, it's the character who moves.
fn Context.fetched(self, span: Span) -> Thing? {
  claim if fails Question(asked) { offers_only_what_is_known(@game, asked.choices) }

  [first, ..] = span.words else return none
  if is_particle(first) or Spot.all.any(spot => @answers_to(:spot(spot), span.words)) {
    return none
  }

  if @only_fits_details(span.up_to(is_source).words) { return @read_thing(span) }
  target = @read_target(span) catch Puzzlement(puzzlement) {
    named = @matching(name_words(first_part(span).words), none)
    if puzzlement is :not_there(_) and named.any(target => @can_fetch(target)) { fail puzzlement }
    return none
  }

  if target is :detail(_) or @can_fetch(target) { movable(target) } else { none }
}

fn Context.can_fetch(self, target: Target) -> Bool {
  target is :thing(thing) and thing != :stool and not @is_missing(target)
}

fn Context.is_loose_board(self, span: Span) -> Bool {
  not span.words.any(word => is_little_noun(word))
    and @answers_to(:spot(:under_board), name_words(first_part(span).words))
    and ((@read_target(span) == :spot(:under_board)) catch _ { false })
}

// Reads "TARGET", or "TARGET with KEY".
fn Context.open_command(self, span: Span) -> Command {
  tool = span.from_first(word => word == "with")
  if tool.size() > 0 and @read_target(tool) != :thing(:key) { fail Puzzlement.unknown_verb }
  :open(what_opens(@read_target(span.before(tool))))
}

// To open the little door is to open the post box.
fn what_opens(target: Target) -> Target {
  if target == :detail(:little_door) { :spot(:post_box) } else { target }
}

// Reads "TOOL", or "TOOL on TARGET".
fn Context.use_command(self, span: Span) -> Command {
  tool = if @destination_in(span) is some(destination) { span.before(destination) } else { span }
  rest = span.after(tool)
  if rest.has("it") {
    _ = @read_target(tool)
    fail Puzzlement.missing_destination
  }

  used_on: Target? = if rest.size() > 0 { @read_target(rest) } else { none }
  match @read_target(tool) {
    :thing(:stool) => :climb(:thing(:stool))
    :thing(:key) if @game.notices(:keyhole) => :open(what_opens(used_on else :spot(:post_box)))
    target => :examine(target)
  }
}

// Reads the name after "where is". If it fits no thing, it means what it would after "look at".
fn Context.where_is_command(self, span: Span) -> Command {
  things = @things_named(span)
  if not things.is_empty() { return :locate(things) }
  target = @read_target(span) catch Puzzlement(puzzlement) {
    if puzzlement is :missing_thing | :unlearned_word { fail puzzlement }
    return :locate([])
  }

  match target {
    :thing(thing) => :locate([thing])
    :spot(_) => :locate_spot
    :detail(_) => :examine(target)
  }
}

// All that "THING" or "THING in SPOT" fits, of those that have come by now, in reach or not.
fn Context.things_named(self, span: Span) -> List<Thing> {
  Division { name, whereabouts } = divide_at_link(span)
  words = name_words(name.words)
  if not words.all(word => knows_word(@game.age(), word)) { return [] }
  things = Thing.all.filter(thing => @game.has_come(thing) and @is_named_by(:thing(thing), words))
  if whereabouts.size() == 0 { return things }
  spot = @read_whereabouts(whereabouts) catch _ { return [] }
  things.filter(thing => @lies_in(thing, spot))
}
