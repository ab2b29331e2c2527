// Rule 1: each age is spoken to in its own words. Also how ages and apostrophes can be typed.
import ../helpers { unknown_words }

const setups = [
  "look",
  "take book; climb",
  "hide fish in cave; post paper; be 8; open box",
  "be 8; put stool on bed",
]

// Speech would turn an unknown word into a squiggle. This checks that the narrator never needs it
// to, by looking at the answer before it's spoken.
test "every answer is in words that the character knows" {
  var unknown = Set<Text>()
  for setup in setups {
    for age in Age.all {
      var start = Session.new()
      _ = start.after(setup)
      if start.game.age() != age { _ = start.after("be {age.years}") }
      for line in every_line() {
        var session = copy start
        answer = session.answer(line)
        unknown.extend(unknown_words(session.game.age(), answer))
      }
    }
  }

  expect unknown.keys() == []
}

test "at every point in the story, each age is told things in its own words" {
  set_time_limit(120s)
  looks =
    plainest_names().map(name => "look at {name}") + ["look", "hint", "think", "think", "look"]
  var story = Session.new(), unknown = Set<Text>()
  for move in whole_story() {
    answer = story.answer(move)
    unknown.extend(unknown_words(story.game.age(), answer))
    for age in Age.all {
      var session = copy story
      for line in ["be {age.years}", "hint"][..].map(line => "{line}") + looks {
        unknown.extend(unknown_words(age, session.answer(line)))
      }
    }
  }

  expect unknown.keys() == []
}

test "any lines at all are answered in known words" (progress: u8, lines: List<Typed>) {
  moves = whole_story()
  var session = Session.new()
  for line in moves.first_items(Int(progress) % moves.size) + lines.map(typed => typed.line()) {
    answer = session.answer(line)
    expect not answer.is_empty() and unknown_words(session.game.age(), answer) == []
  }
}

test "each age can be typed as its heading says it, with hyphens or with spaces" {
  age = each(Age.all)
  lead = each("", "be", "age", "visit")
  heading = after("be {age.years}").split('*').get(1) else panic("a visit has no heading")
  said = heading.trim().trim_prefix("You are ").replace("-", each("-", " "))
  expect Session.new().understand("{lead} {said}") == :visit(age)
}

test "\"where's\" can have a curly apostrophe" {
  expect after("where’s the step") == "The step is on the rug."
  expect after("take the book; Where’s the book?") == "You have the Fox book."
}

test "a curly apostrophe does what a straight one does, in any word" {
  lead = each("where's", "WHERE'S", "take", "look at", "put the step on")
  names = Target.things_and_spots().flat_map(target => target.names().map(name => name.1))
  for start in starts_with_every_detail() {
    for name in names + ["the child's desk", "the teacher's note", "Dad's pocket", "'the bed'"] {
      line = "{lead} {name}"
      expect_alike(start, line.replace("'", "’"), start, line)
    }
  }
}
