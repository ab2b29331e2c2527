// The words that the character knows at each age. Each file in words/ lists the ones that are new
// at its age, and an adult knows every word.
import ./body { Age }

const toddler_words: [u8] = embed "../words/toddler.txt"
const child_words: [u8] = embed "../words/child.txt"
const teenager_words: [u8] = embed "../words/teenager.txt"

const learned: Map<Text, Age> = read_lists()

fn read_lists() -> Map<Text, Age> {
  var ages = Map<Text, Age>()
  add_list(edit ages, :toddler, toddler_words)
  add_list(edit ages, :child, child_words)
  add_list(edit ages, :teenager, teenager_words)
  ages
}

fn add_list(edit ages: Map<Text, Age>, age: Age, list: [u8]) {
  text = list.utf8() else panic("a word list isn't UTF-8")
  for word in text.words() {
    if ages.has(word) { panic("a word is listed twice") }
    ages[word] = age
  }
}

const punctuation = ascii_set(".,;:!?\"'()*-")

// A word as the lists spell it: in lower case, without the punctuation around it or a final 's.
pub fn plain_form(word: Str) -> Text {
  lower = word.lower_ascii()
  copy bare_form(lower)
}

// The same, for a word that's already in lower case.
pub fn bare_form(word: Str) -> Str { word.trim_chars(punctuation).trim_suffix("'s") }

pub fn plain_words(text: Str) -> List<Text> { text.words().map(word => plain_form(word)) }

pub fn age_of(word: Str) -> Age {
  plain = plain_form(word)
  if plain.is_empty() { return :toddler }
  if plain.bytes.all(byte => byte.is_digit()) { return :child }
  learned.get(plain) else :adult
}

pub fn knows_word(age: Age, word: Str) -> Bool { not age.is_before(age_of(word)) }

pub fn knows_every_word(age: Age, text: Str) -> Bool {
  text.words().all(word => knows_word(age, word))
}

test "each word has the age of its list" {
  expect age_of("cave") == :toddler and age_of("letter") == :child
  expect age_of("paperwork") == :teenager and age_of("dyslexia") == :adult
}

test "capitals, punctuation and 's don't make a new word" {
  expect knows_every_word(:toddler, "\"Look!\" - Daddy's (BIG) book...")
  expect not knows_word(:toddler, "big-wardrobe")
}

test "figures are learned at school" {
  expect not knows_word(:toddler, "94") and knows_word(:child, "127.")
}
