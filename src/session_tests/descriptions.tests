// Rule 10: I can call a thing or a place whatever a description does.
import ../vocabulary { knows_word, plain_words }

test "at three, a thing or a place answers to the words that I've just read" {
  var session = Session.new()
  expect session.after("look at the big blue book") == after("look at the blue book")
  expect session.after("take the big book") == "You take the Fox book."
  expect session.after("put it on the blue rug") == "You put the Fox book on the rug."
  expect session.after("look at the big brown bear").starts_with("He is big and brown")
  expect session.after("put the cold fish in the dark cave")
    == "You put the shiny fish in the cave. It will be safe there."
  expect session.after("look at the green rug") == not_seen
  expect session.after("look at the blue rag rug") == unlearned
}

test "at eight, those words don't find what's out of reach or gone" {
  var session = Session.new()
  expect session.after("be 8; look at the thin dusty gap").starts_with("A thin, dusty gap.")
  expect session.after("take the lost key") == not_seen
  expect session.after("look at the big blue book") == not_seen
  expect session.after("look at the brown chest").starts_with("It is brown, with a round lid.")
  expect session.after("put the note on top of the tall wardrobe")
    == "You can't reach what is on top of the wardrobe. It is too high."
}

test "those words go in any order, and within a detail's name" {
  var session = Session.new()
  expect session.after("be 15; look at the blue rag rug").starts_with("A blue rag rug.")
  expect session.after("look at the sawdust in the blue rag rug") == close_look_at_rug_sawdust
  expect session.after("move the humped brown trunk") == "The trunk is too heavy for you."
  expect session.after("be 44; move the brown humped trunk") == "You put the trunk on the rug."
  expect session.after("look at the child's desk").starts_with("Your desk.")
  expect session.after("look at the worn path").starts_with("You try it, and have to stretch.")
}

// The words between "a", "the" or "your" and one of these nouns, as in "a thin, dusty gap".
fn words_before(nouns: [Str], text: Str) -> List<Text> {
  var found = List<Text>()
  for words in text.split('.').map(sentence => plain_words(sentence)) {
    for at, word in words {
      start = words[..at].find_last_where(other => other is "a" | "the" | "your") else continue
      if nouns.has(word) and at - start <= 3 { found.extend(words[start + 1..at]) }
    }
  }

  found
}

// The words that a sentence says of "it" or "he", as in "it is dark and warm".
fn words_said_of_it(text: Str) -> List<Text> {
  var found = List<Text>()
  for words in text.split('.').map(sentence => plain_words(sentence)) {
    if words is not ["it" | "he", "is", ..] { continue }
    said = words[2..].filter(word => word is not "very" | "too" | "all" | "just")
    found.extend(said.first_items(1))
    if said is [_, "and", second, ..] { found.push(second) }
  }

  found.filter(word => word is not "a" | "the")
}

fn Session.can_describe(self, target: Target) -> Bool {
  match target {
    :thing(thing) => @game.out_of_touch(thing) is none
    :spot(spot) => @game.obstacle(spot) is not some(:unnoticed | :covered)
    :detail(detail) => @game.shows(detail)
  }
}

// If a word is added to this list, make sure that it doesn't say what the thing or spot is like.
test "whatever the narrator calls a thing or a spot, I can call it that" {
  set_time_limit(120s)
  var refused = Set<Text>()
  for start in all_starts() {
    for target in Target.things_and_spots().filter(target => start.can_describe(target)) {
      var session = copy start
      name = target.name(start.game.mind)
      answer = session.answer("look at {name}")
      told = answer.lines().filter(line => not line.starts_with(" ")).join(" ")
      nouns = target.nouns(session.game.mind)
      for word in words_before(nouns, "{session.say(:opening)} {told}") + words_said_of_it(told) {
        meant = session.understand("look at {word} {name}") catch _ { Command.look }
        if meant != :examine(target) { refused.add("{plainest_name(target)}: {word}") }
      }
    }
  }

  // "The low marks" and "joined up" are details. The rest are of something else, or no description.
  expect refused.keys().sorted() == [
    "Little Fox: looking",
    "the Fox book: like",
    "the cave: hard",
    "the door: low",
    "the giant: he",
    "the giant: high",
    "the high place: where",
    "the loopy note: joined",
    "the sleeping bear: dad",
  ]
}

// Read off the descriptions by hand. No clue is needed for any of these.
const described_as: List<(Target, Text)> = [
  (:thing(:stool), "heavy"),
  (:thing(:trunk), "big brown humped ugly full heavy"),
  (:thing(:blue_book), "big heavy"),
  (:thing(:fox), "carved"),
  (:thing(:key), "cold little lost"),
  (:thing(:letter), "soft"),
  (:thing(:reader), "old baby"),
  (:thing(:copybook), "full filled stapled"),
  (:thing(:postcard), "hardly faded"),
  (:thing(:last_page), "thin worn rewritten"),
  (:spot(:rug), "blue rag worn"),
  (:spot(:bed), "big dovetailed"),
  (:spot(:under_bed), "dark warm"),
  (:spot(:desk), "child's"),
  (:spot(:shelf), "perfectly level"),
  (:spot(:wardrobe), "very tall full"),
  (:spot(:behind_wardrobe), "thin dark dusty"),
  (:spot(:post_box), "locked"),
  (:spot(:keyhole), "real"),
  (:spot(:under_board), "lined shorter"),
]

test "a line with a description's words does just what it does with the usual name" {
  set_time_limit(120s)
  (target, words) = each(described_as)
  lines = lines_with_it[..].map(line => line.replace("LATER", "THING").replace("PLACE", "THING"))
  for start in all_starts() {
    known = words.words().filter(word => knows_word(start.game.age(), word))
    usual = plainest_name(target)
    for line in lines {
      named = line.replace("THING", usual)
      expect_alike(start, line.replace("THING", "{known.join(" ")} {usual}"), start, named)
    }
  }
}

test "each such word goes with each noun, once I've learned it" {
  set_time_limit(120s)
  (target, words) = each(described_as)
  for start in all_starts().filter(start => start.can_describe(target)) {
    age = start.game.age()
    for noun in target.nouns(start.game.mind) {
      for word in words.words() {
        line = "look at the {word} {noun}"
        if knows_word(age, word) and knows_word(age, noun) {
          expect (line, start.understand(line)) == (line, :examine(target))
        } else {
          expect start.understand(line) fails :unlearned_word
        }
      }
    }
  }
}

test "a word that doesn't describe the thing is refused" {
  name = each("tall gap", "big cave", "blue sun", "child's path", "real door", "level sunny place")
  expect after("be 44; look at the {name}") == not_seen
}

// Names that mention another spot, each with the WORDS that describe that spot.
const names_with_landmarks: List<(Text, Text)> = [
  ("the gap behind the WORDS wardrobe", "very tall"),
  ("the dust in the gap behind the WORDS wardrobe", "tall"),
  ("the cave under the WORDS bed", "big"),
  ("the den under the WORDS boat", "big"),
  ("the dust under the WORDS bed", "dovetailed"),
  ("the sun on the WORDS floor", "blue"),
  ("the sun on the WORDS rug", "worn blue rag"),
  ("the path from the door to the WORDS desk", "child's"),
  ("the little door with a WORDS keyhole", "real"),
]

test "a spot that's mentioned in another name can have its own words there" {
  set_time_limit(120s)
  (name, words) = each(names_with_landmarks)
  lines = looking_lines[..].map(line => "{line}") + refused_lines.map(((line, _)) => line)
  for start in starts_at_every_stage() {
    known = words.words().filter(word => knows_word(start.game.age(), word)).join(" ")
    for line in lines.map(line => line.replace("NAME", name)) {
      expect_alike(start, line.replace("WORDS", known), start, line.replace("WORDS", ""))
    }
  }
}

test "it can have them in a short answer too" {
  expect after("look at the sun; the blue rug") == after("look at the sun on the rug")
  expect after("look at the sun; blue") == not_understood
}

test "the sea is the rug, the boat is the bed, and the form is the exercise book" {
  var session = Session.new()
  expect session.after("put the paper in the boat") == "You put the squiggle paper on the big bed."
  expect session.after("put the book in the sea") == "You put the Fox book on the rug."
  expect session.after("look at the sea")
    == "It is blue, so it is the sea. On the rug: the step and the Fox book."
  expect session.after("be 15; look at the boat").starts_with("Dad built it into the wall")
  expect session.after("read the form") == not_seen
  expect session.after("climb on the stool; read the form").starts_with("It isn't yours.")
  expect session.after("take the form") == "You take the green exercise book."
}

test "another name works wherever the usual one does" {
  set_time_limit(120s)
  (usual, other) = each(
    ("rug", "sea"),
    ("bed", "boat"),
    ("space under the bed", "space under the boat"),
    ("exercise book", "form"),
  )
  leads = every_verb[..].map(verb => "{verb}")
    + ["put step on", "hide paper under", "take step from", "get out"]
  for start in starts_at_every_stage() {
    for lead in leads {
      var one = copy start, another = copy start
      expect one.after("{lead} the {usual}") == another.after("{lead} the {other}")
      expect one == another
    }
  }
}
