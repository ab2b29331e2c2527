// A run of words that knows where in its line it stands, so that a doubt about one of them can be
// asked about, and the answer put back in the right place.
import ../names { Target }
import ../question { Question }
import ./words { can_be_in_name }

pub type Span { pub readonly words: [Str], line: [Str], start: Size }

pub fn Span.new(line: [Str]) -> Span { Span { words: line, line, start: 0 } }

pub fn Span.size(self) -> Size { @words.size }
pub fn Span.has(self, word: Str) -> Bool { @words.has(word) }

pub fn Span.first(self, count: Size) -> Span { Span { ..self, words: @words[..count] } }

pub fn Span.skip(self, count: Size) -> Span {
  Span { words: @words[count..], line: @line, start: @start + count }
}

// The words on either side of a part of this span.
pub fn Span.before(self, part: Span) -> Span { @first(part.start - @start) }
pub fn Span.after(self, part: Span) -> Span { @skip(part.start + part.size() - @start) }

// The words before the first one that passes the test, or all of them if none does.
pub fn Span.up_to(self, is_stop: fn(Str) -> Bool) -> Span {
  @first(@words.find_where(word => is_stop(word)) else @size())
}

// The words that `up_to` leaves out.
pub fn Span.from_first(self, is_start: fn(Str) -> Bool) -> Span { @after(@up_to(is_start)) }

// Asks which of the choices this span names. The answer will replace the last word of the name.
pub fn Span.question(self, choices: List<Target>) -> Question {
  claim result.choices == choices

  last = @words.find_last_where(word => can_be_in_name(word)) else panic("a doubt has no name")
  Question {
    before: @line[..@start + last].map(word => "{word}"),
    choices,
    after: @line[@start + last + 1..].map(word => "{word}"),
  }
}

test "a part of a part knows the words around it" {
  words = "put red book back on shelf".words().list()
  object = Span(words).skip(1)
  name = object.up_to(word => word == "on")
  expect object.after(name).words == ["on", "shelf"]
  expect object.before(object.from_first(word => word == "back")).words == ["red", "book"]
  expect name.first(2).question([])
    == Question { before: ["put", "red"], choices: [], after: ["back", "on", "shelf"] }
}
