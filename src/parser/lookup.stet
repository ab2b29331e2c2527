// Looks up the words of one name among all that the character can name.
part of parser

// The one target that the words name, or else the several that they leave in doubt.
fn Context.look_up(self, words: [Str], within: Spot?) -> List<Target> {
  // Whatever is named has been noticed, and each word for it is both known and earned.
  claim if succeeds and result is [:spot(spot)] { @game.notices(spot) }
  claim if succeeds and result is [:thing(thing)] { is_to_be_seen(@game, thing) }
  claim if succeeds and result is [:detail(detail)] { is_in_view(@game, detail) }
  claim if succeeds and result is [target] {
    every word in words {
      knows_word(@game.age(), word)
        and (target.nouns(@game.mind).has(word)
          or target.describing_words(@game.mind, words).has(word)
          or word is "top" | "back")
    }
  }

  claim if succeeds and result is [:thing(thing)] and within is some(spot) {
    is_in(@game, thing, spot)
  }

  claim if succeeds and result.size != 1 { offers_only_what_is_known(@game, result) }

  if words.is_empty() { fail Puzzlement.missing_thing }
  matches = @of_it_if_any(@matching(words, within))
  if matches.all(target => @is_hidden_in_this_visit(target)) { fail Puzzlement.no_such_thing }
  if not words.all(word => knows_word(@game.age(), word)) { fail Puzzlement.unlearned_word }

  // Only what's at hand is offered as a choice, so that the question gives nothing away.
  at_hand = matches.filter(target => @is_at_hand(target))
  if at_hand.size > 0 { return at_hand }

  // A thing that's hidden or absent is refused here, just as a word that means nothing is.
  if matches is [only] and not @is_missing(only) { matches } else { fail Puzzlement.no_such_thing }
}

// A name only means a detail if it fits no spot, and no thing that's at hand.
fn Context.matching(self, words: [Str], within: Spot?) -> List<Target> {
  claim every target in result { @answers_to(target, words) }
  claim every target in result {
    if target is :thing(thing) and within is some(spot) { is_in(@game, thing, spot) }
  }

  matches = Target.things_and_spots()
    .filter(target => @answers_to(target, words) and @lies_within(target, within))
  if matches.any(target => @is_at_hand(target)) { return matches }
  details =
    Target.details().filter(target => @answers_to(target, words) and @lies_within(target, within))
  if details.is_empty() { matches } else { details }
}

// Among several details, those of whatever "look at it" would show come first.
fn Context.of_it_if_any(self, matches: List<Target>) -> List<Target> {
  claim every target in result { matches.has(target) }

  it = @recent.latest else return matches
  owned = matches.filter(target => target is :detail(detail) and owner_of(detail) == it)
  if owned.is_empty() { matches } else { owned }
}

fn Context.answers_to(self, target: Target, words: [Str]) -> Bool {
  if target is :spot(spot) and not @game.notices(spot) { return false }
  if target is :detail(detail) and not @game.shows(detail) { return false }
  @is_named_by(target, words)
}

fn Context.is_named_by(self, target: Target, words: [Str]) -> Bool {
  nouns = target.nouns(@game.mind)
  if not words.any(word => nouns.has(word)) { return false }
  if words.size == 1 { return true }
  describing = target.describing_words(@game.mind, words)
  words.all(word => nouns.has(word) or describing.has(word) or is_little_noun(word))
}

// Whether or not they answer now.
fn Context.only_fits_details(self, name: [Str]) -> Bool {
  words = name_words(name)
  Target.details().any(target => @is_named_by(target, words))
    and not Target.things_and_spots().any(target => @is_named_by(target, words))
}

// Whether the target is the spot or a part of it, a thing that can be found there, or a detail of
// the spot or of such a thing. With no spot, anything will do.
fn Context.lies_within(self, target: Target, within: Spot?) -> Bool {
  spot = within else return true
  if target is :spot(part) {
    return counts_as(part, spot) or (part == :under_board and spot == :corner)
  }

  whole: Target? = if target is :detail(detail) { owner_of(detail) } else { target }
  whole == :spot(spot)
    or (whole is some(:thing(thing)) and not @is_missing(:thing(thing)) and @lies_in(thing, spot))
}

fn Context.lies_in(self, thing: Thing, spot: Spot) -> Bool {
  @game.place(thing) is :at(there) and counts_as(there, spot)
}

fn counts_as(part: Spot, spot: Spot) -> Bool {
  part == spot or (part == :keyhole and spot == :post_box)
}

fn Context.is_missing(self, target: Target) -> Bool {
  target is :thing(thing) and @game.out_of_touch(thing) == :not_here
}

// Whether the target is a thing that has come by now, but that I mustn't be told of.
fn Context.is_hidden_in_this_visit(self, target: Target) -> Bool {
  target is :thing(thing) and @game.has_come(thing) and not @finds.can_locate(@game, thing)
}

fn Context.is_at_hand(self, target: Target) -> Bool {
  if target is :thing(thing) { @game.out_of_touch(thing) is none } else { true }
}
