// Cleans up the words of a typed line, and says what each little word in it can do.
import ../vocabulary { bare_form }

// A link joins a name to the one before it.
type Link =
  | position  // where a thing is, or where it's to go
  | cover     // the same, but it leads to the spot that the next name hides
  | goal      // only where it's to go
  | source    // only where it is

// A direction is a way that I can move, and a noun is a detail's, as in "look at the back".
data LittleWord { link: Link? = none, is_direction: Bool = false, is_noun: Bool = false }

table little_word(word: Str) -> LittleWord? {
  "in" or "inside" or "on"      => LittleWord { link: :position, is_direction: true }
  "under" or "behind"           => LittleWord { link: :cover, is_direction: true }
  "into" or "onto" or "through" => LittleWord { link: :goal, is_direction: true }
  "to"                          => LittleWord { link: :goal }
  "off" or "out"                => LittleWord { link: :source, is_direction: true }
  "from"                        => LittleWord { link: :source }
  "up" or "down"                => LittleWord { is_direction: true }
  "back"                        => LittleWord { is_direction: true, is_noun: true }
  "top"                         => LittleWord { is_noun: true }
  "of" or "with" or "the"       => LittleWord {}
  else                          => none
}

pub fn is_little(word: Str) -> Bool { little_word(word) is not none }
pub fn is_link(word: Str) -> Bool { little_word(word)?.link is not none }
pub fn is_cover(word: Str) -> Bool { little_word(word)?.link == :cover }
pub fn is_goal(word: Str) -> Bool { little_word(word)?.link == :goal }
pub fn is_source(word: Str) -> Bool { little_word(word)?.link == :source }
pub fn is_direction(word: Str) -> Bool { little_word(word)?.is_direction else false }
pub fn is_little_noun(word: Str) -> Bool { little_word(word)?.is_noun else false }

// A preposition leads into, onto, under or behind something.
pub fn is_preposition(word: Str) -> Bool {
  is_link(word) and is_direction(word) and not is_source(word)
}

// A particle only says how the verb meets its object, as in "pick up" and "look inside". A cover
// does more than that, since "under the bed" is another spot than "the bed".
pub fn is_particle(word: Str) -> Bool { is_little(word) and not is_cover(word) }

pub fn can_be_in_name(word: Str) -> Bool { is_little_noun(word) or not is_particle(word) }
pub fn name_words(words: [Str]) -> List<Str> { words.filter(word => can_be_in_name(word)) }

const fillers = ["a", "an", "the", "my", "your", "at", "please"]

pub fn plain_line(line: Str) -> Text { line.replace("’", "'").lower_ascii() }

// The words of a `plain_line`, without punctuation or fillers.
pub fn telling_words(line: Str) -> List<Str> {
  var words = List<Str>(), follows_filler = false
  for typed in line.words() {
    word = bare_form(typed)
    if word.is_empty() { continue }

    // "The" is kept here, to tell "look at the back" from "go back".
    if follows_filler and is_little_noun(word) { words.push("the") }
    follows_filler = fillers.has(word)
    if not follows_filler { words.push(word) }

    // "Where is" and "where's" count as one word, the verb.
    if words is ["where", "is"] or (words is ["where"] and typed.contains("where's")) {
      words = ["where is"]
    }
  }

  words
}

test "a line is cut down to the words that tell" {
  (typed, told) = each(
    ("  Look at the BED, please!", "look/bed"),
    ("look at the back", "look/the/back"),
    ("go back", "go/back"),
    ("Where’s my book?", "where is/book"),
    ("where is it", "where is/it"),
  )
  line = plain_line(typed)
  expect telling_words(line).join("/") == told
}

test "the prepositions are the links that lead in, on, under or behind" {
  words = "in into inside on onto through under behind to from off out up down back top of with the"
  expect words.words().all(word => is_little(word)) and not is_little("bed")
  expect words.words().filter(word => is_preposition(word)).join(" ")
    == "in into inside on onto through under behind"
}
