// Divides a line at its links.
part of parser

// The first link that could lead to where a thing is to go. The one in "from under the bed" can't.
fn destination_link(words: [Str]) -> Size? {
  var follows_from = false
  for at, word in words {
    if is_goal(word) or (is_preposition(word) and not follows_from) { return at }
    follows_from = word == "from" or (follows_from and is_little(word))
  }

  none
}

fn before(words: [Str], is_stop: fn(Str) -> Bool) -> [Str] {
  from words

  words[..words.find_where(word => is_stop(word)) else words.size]
}

// Where a line starts to say where its thing is to go, or what it's used on. Of two places, as in
// "the book on the bed in the cave", that's the second.
fn Context.destination_start(self, words: [Str], needs_place: Bool = false) -> Size? {
  link = try destination_link(words)
  start = @first_name(words, min(link, first_part(words).size)).size
  phrase = words[start..]
  first = first_part(phrase)
  if first.size == phrase.size or has_a_goal(first) { return max(start, link) }

  end = start + (@place_size(phrase) else return max(start, link))
  if destination_link(first) is none {
    // The first place came after a word such as "from", so the thing isn't going there.
    if destination_link(words[end..]) is not none { return end }

    // "From the keyhole in the box" is one place, unless the verb can't do without another.
    return if needs_place { words.find_last_where(word => is_preposition(word)) } else { none }
  }

  has_second_place = destination_link(first_part(words[end..])) is not none
  if has_second_place and not @is_about_something_else(phrase) { end } else { max(start, link) }
}

// Whether a phrase only seems to start with a place of its own. "The marks" are the door frame, but
// not in "the marks on the wardrobe". In "under the bear on the rug", it's the bear that's on it.
fn Context.is_about_something_else(self, phrase: [Str]) -> Bool {
  first = first_part(phrase)
  (first.has("under") and @spot_meant(first) == :corner) or Target.details().any(target => {
    @is_named_by(target, name_words(first)) and @is_named_by(target, name_words(phrase))
  })
}

// The words before the link. A detail's name has a link of its own, so it can run on to a later
// one, as in "put the sawdust in the rug on the desk".
fn Context.first_name(self, words: [Str], link: Size) -> [Str] {
  start = name_words(words[..link])
  if @matching(start, none).any(target => target is not :detail(_) and @is_at_hand(target)) {
    return words[..link]
  }

  var size = link
  for target in Target.details().filter(target => @is_named_by(target, start)) {
    known =
      target.describing_words(@game.mind, words) + target.nouns(@game.mind).map(noun => "{noun}")
    other = words.find_where(word => not (known.has(word) or is_particle(word))) else return words
    size = max(size, words[..=other].find_last_where(word => is_link(word)) else link)
  }

  words[..size]
}

fn has_a_goal(words: [Str]) -> Bool { words.any(word => is_goal(word)) }

// The first name with the links that lead to it, such as "from the bed" in "from the bed to me".
fn first_part(words: [Str]) -> [Str] {
  name = words.find_where(word => not is_little(word)) else return words
  words[..name + (words[name..].find_where(word => is_link(word)) else words.size - name)]
}

// In "under the trunk", "under" leads to the name, and doesn't say where anything is.
fn without_cover(words: [Str]) -> [Str] {
  if words is [first, ..] and is_cover(first) { words[1..] } else { words }
}

// How many of the first words name one spot, or none if they name no spot. A name can go on to say
// where the spot itself is, as in "the crack behind the giant".
fn Context.place_size(self, words: [Str]) -> Size? {
  var size = first_part(words).size
  spot = try @spot_meant(words[..size])
  while size < words.size {
    part = first_part(words[size..])

    // "In the box through the slot" is one place, but "on the bed to the bed" is two.
    if has_a_goal(part) and not part.has("through") { break }
    if has_a_name(part) and not @lies_within(:spot(spot), @spot_meant(part) else break) { break }
    size += part.size
  }

  size
}

// This only helps to divide a line, so a doubt is left to be asked about later.
fn Context.spot_meant(self, phrase: [Str]) -> Spot? {
  target = @read_name(phrase) catch failure {
    if failure is Doubt(doubt) { try doubt.choices.first() } else { return none }
  }

  if target is :spot(spot) { spot } else { none }
}

fn has_a_name(phrase: [Str]) -> Bool { phrase.any(word => not is_little(word)) }

// Whether the words say where something is, and only happen to fit the target as well.
fn Context.says_where(self, words: [Str], target: Target) -> Bool {
  link = words.find_where(word => is_link(word)) else return false
  match target {
    // "The book on the boat" isn't the boat book.
    :thing(_) => Spot.all.any(spot => @answers_to(:spot(spot), name_words(words[link..])))
    :spot(_) => false
    // A detail comes before its owner, so "the book in the box" isn't the box in the exercise book.
    :detail(_) => not @is_named_by(target, name_words(words[..link]))
  }
}
