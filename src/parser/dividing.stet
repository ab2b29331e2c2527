// Divides a line at its links.
part of parser

// The first link that could lead to where a thing is to go. The one in "from under the bed" can't.
fn destination_link(words: [Str]) -> Size? {
  var follows_from = false
  for at, word in words {
    if is_goal(word) or (is_preposition(word) and not follows_from) { return at }
    follows_from = word == "from" or (follows_from and is_little(word))
  }

  none
}

// The words that say where a thing is to go, or what it's used on. Of two places, as in "the book
// on the bed in the cave", that's the second.
fn Context.destination_in(self, span: Span, needs_spot: Bool = false) -> Span? {
  linked = span.skip(try destination_link(span.words))
  spots = span.after(@first_name(span, first_part(span.before(linked))))
  only_spot = if spots.size() < linked.size() { spots } else { linked }
  first = first_part(spots)
  if first.size() == spots.size() or has_a_goal(first) { return only_spot }

  rest = spots.after(@first_spot(spots) else return only_spot)
  if destination_link(first.words) is none {
    // The first place came after a word such as "from", so the thing isn't going there.
    if destination_link(rest.words) is not none { return rest }

    // "From the keyhole in the box" is one place, unless the verb can't do without another.
    if not needs_spot { return none }
    return span.skip(try span.words.find_last_where(word => is_preposition(word)))
  }

  has_second_spot = destination_link(first_part(rest).words) is not none
  if has_second_spot and not @is_about_something_else(spots) { rest } else { only_spot }
}

// Whether a phrase only seems to start with a place of its own. "The marks" are the door frame, but
// not in "the marks on the wardrobe". In "under the bear on the rug", it's the bear that's on it.
fn Context.is_about_something_else(self, span: Span) -> Bool {
  first = first_part(span)
  (first.has("under") and @spot_meant(first) == :corner) or Target.details().any(target => {
    @is_named_by(target, name_words(first.words)) and @is_named_by(target, name_words(span.words))
  })
}

// The words before the link. A detail's name has a link of its own, so it can run on to a later
// one, as in "put the sawdust in the rug on the desk".
fn Context.first_name(self, span: Span, name: Span) -> Span {
  start = name_words(name.words)
  if @matching(start, none).any(target => target is not :detail(_) and @is_at_hand(target)) {
    return name
  }

  words = span.words
  var size = name.size()
  for target in Target.details().filter(target => @is_named_by(target, start)) {
    known =
      target.describing_words(@game.mind, words) + target.nouns(@game.mind).map(noun => "{noun}")
    other = words.find_where(word => not (known.has(word) or is_particle(word))) else return span
    size = max(size, words[..=other].find_last_where(word => is_link(word)) else 0)
  }

  span.first(size)
}

fn has_a_goal(span: Span) -> Bool { span.words.any(word => is_goal(word)) }

// The first name with the links that lead to it, such as "from the bed" in "from the bed to me".
fn first_part(span: Span) -> Span {
  span.before(span.from_first(word => not is_little(word)).from_first(is_link))
}

// In "under the trunk", "under" leads to the name, and doesn't say where anything is.
fn without_cover(span: Span) -> Span {
  if span.words is [first, ..] and is_cover(first) { span.skip(1) } else { span }
}

// The first words that name one spot, or none if they name no spot. A name can go on to say where
// the spot itself is, as in "the crack behind the giant".
fn Context.first_spot(self, span: Span) -> Span? {
  name = first_part(span)
  spot = try @spot_meant(name)
  var rest = span.after(name)
  while rest.size() > 0 {
    part = first_part(rest)

    // "In the box through the slot" is one place, but "on the bed to the bed" is two.
    if has_a_goal(part) and not part.has("through") { break }
    if has_a_name(part) and not @lies_within(:spot(spot), @spot_meant(part) else break) { break }
    rest = rest.after(part)
  }

  span.before(rest)
}

// This only helps to divide a line, so a doubt is left to be asked about later.
fn Context.spot_meant(self, span: Span) -> Spot? {
  choices = @meanings_of(span) catch _ { return none }
  if choices is [:spot(spot), ..] { spot } else { none }
}

fn has_a_name(span: Span) -> Bool { span.words.any(word => not is_little(word)) }

// Whether the words say where something is, and only happen to fit the target as well.
fn Context.says_where(self, words: [Str], target: Target) -> Bool {
  link = words.find_where(word => is_link(word)) else return false
  match target {
    // "The book on the boat" isn't the boat book.
    :thing(_) => Spot.all.any(spot => @answers_to(:spot(spot), name_words(words[link..])))
    :spot(_) => false
    // A detail comes before its owner, so "the book in the box" isn't the box in the exercise book.
    :detail(_) => not @is_named_by(target, name_words(words[..link]))
  }
}
