// All that the player reads is a Speech, and a Speech can't spell out a word that its listener
// hasn't learned. Such a word comes out as a squiggle, as it would on a page.
import unicode/wrapping
import ./body { Age }
import ./vocabulary { knows_word }

type Word = spelled(Text) | squiggle(Text)
type Paragraph { is_indented: Bool, words: List<Word> }

pub type Speech { pub readonly listener: Age, paragraphs: List<Paragraph> }
  claim every paragraph in @paragraphs { suits(@listener, paragraph) }

spec fn suits(listener: Age, paragraph: Paragraph) -> Bool {
  every word in paragraph.words {
    if word is :spelled(text) { knows_word(listener, text) }
  }
}

// Each line of the text is a paragraph, which is indented if it begins with a space.
pub fn Speech.new(listener: Age, text: Str) -> Speech {
  claim result.listener == listener

  Speech { listener, paragraphs: text.lines().map(line => hear_line(listener, line)) }
}

fn hear_line(listener: Age, line: Str) -> Paragraph {
  claim suits(listener, result)

  Paragraph {
    is_indented: line.starts_with(" "),
    words: line.words().list().map(word => hear(listener, word)),
  }
}

fn hear(listener: Age, word: Str) -> Word {
  claim (result is :spelled(text) and text == word) == knows_word(listener, word)
  claim if result is :spelled(text) { text == word }

  if knows_word(listener, word) { :spelled(word) } else { :squiggle(word) }
}

// Keeps the shape of the writing, and none of its letters or figures.
pub fn squiggles(writing: Str) -> Text {
  claim every byte in result.bytes { not byte.is_letter() and not byte.is_digit() }

  var shape = ""
  for char in writing.chars {
    shape.push_char(if char is ' ' | '.' | ',' | ':' | '!' | '?' | '"' { char } else { '~' })
  }

  shape
}

const line_width = 72
const indent = "    "

pub fn Speech.lines(self) -> List<Text> { @paragraphs.flat_map(paragraph => paragraph.lines()) }

fn Paragraph.lines(self) -> List<Text> {
  if @words.is_empty() { return [""] }
  margin = if @is_indented { indent } else { "" }
  text = @words.map(word => word.shown()).join(" ")
  rows = wrapping.at_spaces(text, F64(line_width - margin.size), word => F64(word.size))
  rows.map(row => "{margin}{row}")
}

fn Word.shown(self) -> Text {
  claim if self is :spelled(text) {
    result == text
  } else {
    every byte in result.bytes { not byte.is_letter() and not byte.is_digit() }
  }

  match self {
    :spelled(text) => text
    :squiggle(text) => squiggles(text)
  }
}
