// Works out where each name in a line ends. It refuses nothing and asks nothing.
//
// A name ends at the next link, such as "on" or "from". There are two exceptions, which have their
// own sections below: the name of a detail, and that of a spot, can each have a link in it.
part of parser

// "The book | on the bed". The whereabouts are empty if the words don't give any.
data Division { name: Span, whereabouts: Span }

fn divide_at_link(span: Span) -> Division {
  name = span.up_to(is_link)
  Division { name, whereabouts: span.after(name) }
}

// The first name with the words that lead to it, such as "from the bed" in "from the bed to me".
fn first_part(span: Span) -> Span {
  span.before(divide_at_link(span.from_first(word => not is_little(word))).whereabouts)
}

fn has_a_name(span: Span) -> Bool { span.words.any(word => not is_little(word)) }
fn has_a_goal(span: Span) -> Bool { span.words.any(word => is_goal(word)) }
fn without_particles(span: Span) -> Span { span.from_first(word => not is_particle(word)) }

// In "under the trunk", "under" leads to the name, and doesn't say where anything is.
fn without_cover(span: Span) -> Span {
  if span.words is [first, ..] and is_cover(first) { span.skip(1) } else { span }
}

// ---- Where a thing is ----

// Divides "NAME in SPOT" or "NAME from SPOT", or returns none if either half is missing.
fn Context.divide_at_whereabouts(self, span: Span) -> Division? {
  object = without_particles(span)
  words = without_cover(object)

  // "To" is the one link that can't say where a thing is.
  name = @whole_name(words, words.up_to(word => is_link(word) and word != "to"))
  whereabouts = words.after(name)
  if name.size() == 0 or not has_a_name(whereabouts) { return none }
  Division { name: object.before(whereabouts), whereabouts }
}

// Whether the words say where something is, and only happen to fit the target as one name.
fn Context.fits_by_chance(self, span: Span, target: Target) -> Bool {
  Division { name, whereabouts } = divide_at_link(span)
  if whereabouts.size() == 0 { return false }
  match target {
    // "The book on the boat" isn't the boat book.
    :thing(_) => Spot.all.any(spot => @answers_to(:spot(spot), name_words(whereabouts.words)))
    :spot(_) => false
    // A detail comes before its owner, so "the book in the box" isn't the box in the exercise book.
    :detail(_) => not @is_named_by(target, name_words(name.words))
  }
}

// ---- Where a thing is to go ----

// "The book on the bed | in the cave", or "the book | to the table | from the bed". The whereabouts
// are only set apart if they come last, and otherwise they stay with the thing's name.
data Move { thing: Span, destination: Span, whereabouts: Span? }

// Returns none if the words give no destination. `needs_spot` says that the verb can't do without.
fn Context.divide_move(self, span: Span, needs_spot: Bool) -> Move? {
  rest = try @destination_in(span, needs_spot)
  thing = span.before(rest)
  first = first_part(rest)
  whereabouts = rest.after(first).from_first(is_source)
  if has_a_name(whereabouts) and not @is_a_detail(first) {
    Move { thing, destination: rest.before(whereabouts), whereabouts }
  } else {
    Move { thing, destination: rest, whereabouts: none }
  }
}

// The words from where the line starts to say where its thing is to go, or what it's used on.
fn Context.destination_in(self, span: Span, needs_spot: Bool = false) -> Span? {
  linked = try from_destination_link(span)
  spots = span.after(@whole_name(span, first_part(span.before(linked))))
  match @role_of_first_spot(spots) {
    // It can't start before its link, nor inside the thing's name.
    :destination => if spots.size() < linked.size() { spots } else { linked }
    :whereabouts(destination) => destination
    // "From the keyhole in the box" is one spot, unless the verb can't do without another.
    :whereabouts_alone => {
      if not needs_spot { return none }
      span.skip(try span.words.find_last_where(word => is_preposition(word)))
    }
  }
}

// What the first spot after a thing's name says. `whereabouts` holds the destination that follows.
type SpotRole = destination | whereabouts(Span) | whereabouts_alone

// Of two spots, as in "the book on the bed in the cave", the first is where the thing is.
fn Context.role_of_first_spot(self, spots: Span) -> SpotRole {
  first = first_part(spots)
  if first.size() == spots.size() or has_a_goal(first) { return :destination }
  rest = spots.after(@whole_spot(spots) else return :destination)

  // After a word such as "from", the thing isn't going there.
  if not has_a_destination(first) {
    return if has_a_destination(rest) { :whereabouts(rest) } else { :whereabouts_alone }
  }

  if not has_a_destination(first_part(rest)) { return :destination }
  if @is_under_the_trunk(first) or @is_one_detail(spots) { return :destination }
  :whereabouts(rest)
}

// The words from the first link that could lead to a destination. The one in "from under the bed"
// can't.
fn from_destination_link(span: Span) -> Span? {
  var follows_from = false
  for at, word in span.words {
    if is_goal(word) or (is_preposition(word) and not follows_from) { return span.skip(at) }
    follows_from = word == "from" or (follows_from and is_little(word))
  }

  none
}

fn has_a_destination(span: Span) -> Bool { from_destination_link(span) is not none }

// ---- A link in a detail's name ----

// Takes the name that the span starts with, as far as its first link. If that could be a detail's,
// it runs on for as long as the words fit the detail, as in "the sawdust in the rug | on the desk".
fn Context.whole_name(self, span: Span, name: Span) -> Span {
  start = name_words(name.words)
  if @matching(start, none).any(target => target is not :detail(_) and @is_at_hand(target)) {
    return name
  }

  words = span.words
  var size = name.size()
  for detail in Target.details().filter(detail => @is_named_by(detail, start)) {
    fitting =
      detail.describing_words(@game.mind, words) + detail.nouns(@game.mind).map(noun => "{noun}")
    other = words.find_where(word => not (fitting.has(word) or is_particle(word))) else return span
    size = max(size, words[..=other].find_last_where(word => is_link(word)) else 0)
  }

  span.first(size)
}

// What follows a detail can be the rest of its name, as in "the river from the windowsill".
fn Context.is_a_detail(self, span: Span) -> Bool { @only_fits_details(without_cover(span).words) }

// "The marks" are the door frame, but "the marks on the wardrobe" are one detail and not two spots.
fn Context.is_one_detail(self, span: Span) -> Bool {
  first = name_words(first_part(span).words)
  Target.details()
    .any(detail => @is_named_by(detail, first) and @is_named_by(detail, name_words(span.words)))
}

// ---- A link in a spot's name ----

// The name of the spot that the span starts with, if it starts with one. That can go on to say
// where the spot itself is, as in "the crack behind the giant".
fn Context.whole_spot(self, span: Span) -> Span? {
  name = first_part(span)
  spot = try @spot_meant(name)
  var rest = span.after(name)
  while rest.size() > 0 {
    part = first_part(rest)

    // "In the box through the slot" is one spot, but "on the bed to the bed" is two.
    if has_a_goal(part) and not part.has("through") { break }
    if has_a_name(part) and not @lies_within(:spot(spot), @spot_meant(part) else break) { break }
    rest = rest.after(part)
  }

  span.before(rest)
}

// In "under the bear on the rug", it's the bear that's said to be on the rug.
fn Context.is_under_the_trunk(self, span: Span) -> Bool {
  span.has("under") and @spot_meant(span) == :corner
}

// If the name is in doubt, any of its choices will do for dividing the line.
fn Context.spot_meant(self, span: Span) -> Spot? {
  choices = @meanings_of(span) catch _ { return none }
  if choices is [:spot(spot), ..] { spot } else { none }
}
