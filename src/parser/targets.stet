// Reads a run of words as a thing, a spot or a detail.
part of parser

// Also reads "THING in PLACE" and "THING from PLACE", which only mean a thing that's there.
fn Context.read_target(self, phrase: [Str], words_after: Size = 0) -> Target {
  claim if succeeds and result is :detail(detail) { is_in_view(@game, detail) }
  claim if fails Doubt(doubt) { offers_only_what_is_known(@game, doubt.choices) }
  claim never (fails Puzzlement.ambiguous(_))

  words = phrase[phrase.find_where(word => not is_particle(word)) else phrase.size..]
  target = @read_name(phrase, words_after: words_after) catch Puzzlement.no_such_thing {
    return @read_name_and_whereabouts(words, words_after)
  }

  // "The fish in the keyhole" is the key, if it's there, and not the fish that's painted over it.
  if target is :detail(_) {
    @read_name_and_whereabouts(words, words_after) catch Puzzlement(_) { target }
  } else {
    target
  }
}

fn Context.read_name_and_whereabouts(self, words: [Str], words_after: Size) -> Target {
  name = without_cover(words)
  place = name[
    @first_name(name, before(name, word => is_preposition(word) or is_source(word)).size).size..
  ]
  if place.size == name.size or not has_a_name(place) { fail Puzzlement.no_such_thing }
  @read_name_in(
    @read_whereabouts(place, words_after),
    words[..words.size - place.size],
    place.size + words_after,
  )
}

fn Context.read_name_in(self, spot: Spot, what: [Str], words_after: Size) -> Target {
  claim if succeeds and result is :thing(thing) { is_in(@game, thing, spot) }
  claim if succeeds and result is :detail(detail) { is_in_view(@game, detail) }
  claim if fails Doubt(doubt) { offers_only_what_is_known(@game, doubt.choices) }
  claim never (fails Puzzlement.ambiguous(_))

  @read_name(what, within: spot, words_after: words_after) catch Puzzlement.no_such_thing {
    if @only_fits_details(without_cover(what)) { fail Puzzlement.no_such_thing }
    fail Puzzlement.not_there(spot)
  }
}

// Reads where a thing is said to be.
fn Context.read_whereabouts(self, phrase: [Str], words_after: Size = 0) -> Spot {
  claim if fails Doubt(doubt) { offers_only_what_is_known(@game, doubt.choices) }
  claim never (fails Puzzlement.ambiguous(_))

  target = @read_name(phrase, words_after: words_after) catch Puzzlement.no_such_thing {
    if @place_size(phrase) != phrase.size { fail Puzzlement.no_such_thing }
    name = first_part(phrase)
    @read_name(name, words_after: words_after + phrase.size - name.size)
  }

  if target is :spot(spot) { spot } else { fail Puzzlement.no_such_thing }
}

// Reads where a thing is to go, such as "in the cave".
fn Context.read_destination(self, phrase: [Str], words_after: Size = 0) -> Spot {
  // What's put under something is never left out in the open.
  claim if succeeds and phrase.has("under") { result.hides }
  claim if fails Doubt(doubt) { offers_only_what_is_known(@game, doubt.choices) }
  claim never (fails Puzzlement.ambiguous(_))

  if phrase.has("it") { fail Puzzlement.missing_destination }
  spot: Spot = match @read_target(phrase, words_after) {
    :spot(spot) => spot
    :thing(other) if @is_at_hand(:thing(other)) => fail Puzzlement.thing_is_no_spot(other)
    :thing(_) => fail Puzzlement.no_such_thing
    // The top is the side of the wardrobe that holds things.
    :detail(:wardrobe_top) => :wardrobe
    :detail(_) => fail Puzzlement.detail_is_no_spot
  }

  if spot.hides or not phrase.has("under") { return spot }

  // A look under the trunk shows the corner, but only the hollow there can hide a thing.
  if spot == :corner and @game.notices(:under_board) { return :under_board }
  fail Puzzlement.no_hiding_spot
}

fn Context.read_thing(self, words: [Str], words_after: Size = 0) -> Thing {
  movable(@read_target(words, words_after))
}

fn movable(target: Target) -> Thing {
  match target {
    :thing(thing) => thing
    :spot(spot) => fail Puzzlement.cannot_move(spot)
    :detail(_) => fail Puzzlement.cannot_move_detail
  }
}

// `words_after` counts the line's words after the phrase, to tell where a short answer would go.
fn Context.read_name(self, phrase: [Str], within: Spot? = none, words_after: Size = 0) -> Target {
  claim if succeeds and result is :thing(thing) and within is some(spot) {
    is_in(@game, thing, spot)
  }

  claim if succeeds and result is :detail(detail) { is_in_view(@game, detail) }
  claim if fails Doubt(doubt) { offers_only_what_is_known(@game, doubt.choices) }
  claim never (fails Puzzlement.ambiguous(_))

  last = phrase.find_last_where(word => can_be_in_name(word)) else fail Puzzlement.missing_thing
  after_name = words_after + phrase.size - 1 - last
  first = phrase.find_where(word => not is_particle(word)) else {
    if not phrase.has("the") { fail Puzzlement.missing_thing }
    return @look_up(name_words(phrase), within, after_name)
  }

  if phrase.last_where(word => not is_particle(word)) == "it" { fail Puzzlement.missing_thing }
  words = phrase[first..]
  name = without_cover(words)
  target =
    @look_up(name_words(if name.size < words.size { name } else { phrase }), within, after_name)
  if @says_where(name, target) { fail Puzzlement.no_such_thing }
  if name.size < words.size { :spot(@hidden_by(words[0], target)) } else { target }
}

fn Context.hidden_by(self, cover: Str, target: Target) -> Spot {
  match (cover, target) {
    ("under", :spot(:bed)) => :under_bed
    ("under", :spot(:under_board)) => :under_board
    ("under", :spot(:corner | :rug)) if @game.notices(:under_board) => :under_board
    ("under", :thing(:trunk)) if @game.place(:trunk) == :at(:corner) => :corner
    ("behind", :spot(:wardrobe)) => :behind_wardrobe
    else => fail Puzzlement.no_hiding_spot
  }
}
