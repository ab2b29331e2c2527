// Reads a span as a thing, a spot or a detail. If it could be several, the failure is the Question
// to ask. Each reader is built on the ones below it.
part of parser

// Reads where a thing is to go, such as "in the cave".
fn Context.read_destination(self, span: Span) -> Spot {
  // What's put under something is never left out in the open.
  claim if succeeds and span.words.has("under") { result.hides }
  claim if fails Question(asked) { offers_only_what_is_known(@game, asked.choices) }

  if span.has("it") { fail Puzzlement.missing_destination }
  spot: Spot = match @read_target(span) {
    :spot(spot) => spot
    :thing(other) if @is_at_hand(:thing(other)) => fail Puzzlement.thing_is_no_spot(other)
    :thing(_) => fail Puzzlement.no_such_thing
    // The top is the side of the wardrobe that holds things.
    :detail(:wardrobe_top) => :wardrobe
    :detail(_) => fail Puzzlement.detail_is_no_spot
  }

  if spot.hides or not span.has("under") { return spot }

  // A look under the trunk shows the corner, but only the hollow there can hide a thing.
  if spot == :corner and @game.notices(:under_board) { return :under_board }
  fail Puzzlement.no_hiding_spot
}

fn Context.read_thing(self, span: Span) -> Thing { movable(@read_target(span)) }

fn movable(target: Target) -> Thing {
  match target {
    :thing(thing) => thing
    :spot(spot) => fail Puzzlement.cannot_move(spot)
    :detail(_) => fail Puzzlement.cannot_move_detail
  }
}

// Reads a name, with or without its whereabouts.
fn Context.read_target(self, span: Span) -> Target {
  claim if succeeds and result is :detail(detail) { is_in_view(@game, detail) }
  claim if fails Question(asked) { offers_only_what_is_known(@game, asked.choices) }

  target = @read_name(span) catch Puzzlement.no_such_thing {
    return @read_name_and_whereabouts(span)
  }

  // "The fish in the keyhole" is the key, if it's there, and not the fish that's painted over it.
  if target is :detail(_) {
    @read_name_and_whereabouts(span) catch Puzzlement(_) { target }
  } else {
    target
  }
}

// Reads "NAME in SPOT" or "NAME from SPOT", which only means one that's there.
fn Context.read_name_and_whereabouts(self, span: Span) -> Target {
  division = @divide_at_whereabouts(span) else fail Puzzlement.no_such_thing
  @read_name_in(@read_whereabouts(division.whereabouts), division.name)
}

// Reads where a thing is said to be, such as "from the crack behind the giant".
fn Context.read_whereabouts(self, span: Span) -> Spot {
  claim if fails Question(asked) { offers_only_what_is_known(@game, asked.choices) }

  target = @read_name(span) catch Puzzlement.no_such_thing {
    if @whole_spot(span)?.size() != span.size() { fail Puzzlement.no_such_thing }
    @read_name(first_part(span))
  }

  if target is :spot(spot) { spot } else { fail Puzzlement.no_such_thing }
}

// Reads the name of something that's said to be in the spot.
fn Context.read_name_in(self, spot: Spot, span: Span) -> Target {
  claim if succeeds and result is :thing(thing) { is_in(@game, thing, spot) }
  claim if succeeds and result is :detail(detail) { is_in_view(@game, detail) }
  claim if fails Question(asked) { offers_only_what_is_known(@game, asked.choices) }

  @read_name(span, within: spot) catch Puzzlement.no_such_thing {
    if @is_a_detail(span) { fail Puzzlement.no_such_thing }
    fail Puzzlement.not_there(spot)
  }
}

// Reads the whole span as one name.
fn Context.read_name(self, span: Span, within: Spot? = none) -> Target {
  claim if succeeds and result is :thing(thing) and within is some(spot) {
    is_in(@game, thing, spot)
  }

  claim if succeeds and result is :detail(detail) { is_in_view(@game, detail) }
  claim if fails Question(asked) { offers_only_what_is_known(@game, asked.choices) }

  choices = @meanings_of(span, within)
  if choices is [only] { only } else { fail span.question(choices) }
}

// The one target that the span names, or else the several that it leaves in doubt.
fn Context.meanings_of(self, span: Span, within: Spot? = none) -> List<Target> {
  object = without_particles(span)
  if object.size() == 0 {
    // "The back" is a name, though it's all particles.
    if not span.has("the") { fail Puzzlement.missing_thing }
    return @look_up(name_words(span.words), within)
  }

  if span.words.last_where(word => not is_particle(word)) == "it" { fail Puzzlement.missing_thing }
  name = without_cover(object)
  is_covered = name.size() < object.size()
  choices = @look_up(name_words(if is_covered { name.words } else { span.words }), within)
  [target] = choices else return choices
  if @fits_by_chance(name, target) { fail Puzzlement.no_such_thing }
  if is_covered { [:spot(@hidden_by(object.words[0], target))] } else { choices }
}

fn Context.hidden_by(self, cover: Str, target: Target) -> Spot {
  match (cover, target) {
    ("under", :spot(:bed)) => :under_bed
    ("under", :spot(:under_board)) => :under_board
    ("under", :spot(:corner | :rug)) if @game.notices(:under_board) => :under_board
    ("under", :thing(:trunk)) if @game.place(:trunk) == :at(:corner) => :corner
    ("behind", :spot(:wardrobe)) => :behind_wardrobe
    else => fail Puzzlement.no_hiding_spot
  }
}
