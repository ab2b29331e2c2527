// Rule 11: "Which one?", and the short answers to it.
import ../details { Detail }
import ../vocabulary { plain_words }

const which_book = "Which one: the blue book or your red reading book?"

test "a short answer finishes the waiting command, once" {
  var session = Session.new()
  expect session.after("{two_books}; read the book") == which_book
  expect session.after("the red one").starts_with("You left it in your bag last night")
  expect session.after("take the book") == which_book
  expect session.after("book") == which_book
  expect session.after("blue") == "You take the blue book."
  expect session.after("red") == not_understood
  expect session.after("hands") == "You have the blue book."
}

test "a second doubt is asked about next" {
  var session = Session.new()
  expect session.after("{two_books}; put the book on the place") == which_book
  expect session.after("red book") == "Which one: the windowsill or the shelf?"
  expect session.after("windowsill") == "You put your red reading book on the windowsill."
  expect session.after("put the book on the book; red") == which_book
  expect session.after("blue") == "The blue book is not a good place for things."
}

test "any other line drops the question" {
  for line in ["hands", "", "one", "the one", "red blue", "red it", "stool", "take", "be 8"] {
    expect after("{two_books}; take the book; {line}") == after("{two_books}; {line}")
    expect after("{two_books}; take the book; {line}; blue") == not_understood
  }
}

test "only words that could name a choice now count as an answer" {
  expect after("{two_books}; take the book; the boat one") == not_understood
  expect after("{two_books}; take the book; the boat one; blue") == not_understood
  expect after("{two_books}; read blue book; take the book; the boat one")
    == "You take the boat book."
  expect after("look at the place") == "Which one: the sunny place or the high place?"
  expect after("look at the place; sunny").starts_with("The sun sits here in the morning.")
  expect after("look at the place; shelf") == not_understood
}

test "a waiting command keeps its \"it\", and the rest of its words" {
  expect after("climb; take the paper; put it on the place; place; sunny")
    == "You put the squiggle paper on the sunny place."
  expect after("{two_books}; take red book; put the book down; red")
    == "You put your red reading book on the rug."
}

test "\"get down the book\" asks which, when two are at hand" {
  expect after("{two_books}; get down the book") == which_book
  expect after("{two_books}; get down the book; red") == "You take your red reading book."
  expect after("{two_books}; get out the place") == "You are on the rug."
}

test "\"form\" is a short answer, and \"boat\" picks the boat book" {
  books = "{three}; {eight}; put red book in box; be 15; climb; take the book"
  expect after("{books}; the form") == "You take the green exercise book."
  expect after("{two_books}; read the blue book; take the book; boat") == "You take the boat book."
}

test "one of those words is a short answer" {
  var session = Session.new()
  expect session.after("{two_books}; take the book") == which_book
  expect session.after("the big one") == "You take the blue book."
  expect session.after("hands") == "You have the blue book."
}

// Each has the noun that leaves its NAME in doubt.
const doubtful_lines: List<(Text, Text)> = [
  ("take NAME", "book"),
  ("pick NAME up", "book"),
  ("put NAME down", "book"),
  ("post NAME down", "book"),
  ("post NAME down under the bed", "book"),
  ("put NAME back on the shelf", "book"),
  ("put NAME on the book", "book"),
  ("put the red book on NAME", "book"),
  ("put NAME on the place", "book"),
  ("read NAME on the shelf", "book"),
  ("look under NAME", "book"),
  ("open NAME with the key", "book"),
  ("open the box with NAME", "book"),
  ("use NAME on the desk", "book"),
  ("climb on NAME", "book"),
  ("place the red book on NAME", "place"),
  ("post the red book on NAME down", "place"),
  ("take the book from NAME", "place"),
  ("use the book on NAME", "place"),
  ("go up to NAME", "place"),
  ("where is NAME", "place"),
  ("move NAME from the shelf to the bed", "book"),
  ("move NAME to the bed from the shelf", "book"),
  ("move the book from NAME to the bed", "place"),
  ("move the book on NAME to the bed", "place"),
  ("move the red book to NAME from the shelf", "place"),
  ("move the book to the bed from NAME", "place"),
  ("open the book on NAME with the key", "place"),
  ("use the book from NAME on the desk", "place"),
]

test "a short answer does just what the line with the full name does" {
  set_time_limit(120s)
  (line, noun) = each(doubtful_lines)
  var questions = 0
  for start in starts_with_two_books() {
    var asked = copy start
    _ = asked.answer(line.replace("NAME", noun))
    question = asked.question else continue
    questions += 1
    expect asked == Session { ..start, question }
    for choice in question.choices {
      name = choice.name(start.game.mind)
      for reply in ["{name}", "{name.trim_suffix(noun)} one", "the {name.upper_ascii()}, please."] {
        expect_alike(asked, reply, start, line.replace("NAME", name))
      }
    }
  }

  expect questions > 0
}

// Every word of every name, however late it's earned, and every noun.
fn naming_words() -> List<Text> {
  var words = Set.of<Text>(["manual", "reader", "window", "sill", "hollow", "xyzzy"])
  for target in Target.things_and_spots() {
    for (_, name) in target.names() { words.extend(plain_words(name)) }
  }

  words.keys()
}

test "a reply is only an answer if I could have named a choice with it" {
  set_time_limit(120s)
  noun = each("book", "place")
  for start in starts_with_two_books() + starts_at_every_stage() {
    var asked = copy start
    _ = asked.answer("look at the {noun}")
    question = asked.question else continue
    for word in naming_words().filter(word => word is not "the" | "your") {
      // The choices that the word would name in a whole command, with that choice's own name.
      fitting = question.choices.filter(choice => {
        line = "look at {word} {choice.name(start.game.mind)}"
        (start.understand(line) == :examine(choice)) catch _ { false }
      })

      match fitting[..] {
        [] => expect_alike(asked, word, start, word)
        [only] => expect_alike(asked, word, start, "look at {only.name(start.game.mind)}")
        else => {
          var again = copy asked
          _ = again.answer(word)
          expect again == Session { ..start, question: Question { ..question, choices: fitting } }
        }
      }
    }
  }
}

test "a doubt is asked about however the taking is worded" {
  verb = each("take", "take out", "take down", "pick up", "get", "get out", "get down", "grab")
  phrase = each("book", "book off the shelf", "book from the place", "red book from the place")
  for start in starts_with_two_books() {
    var worded = copy start, plain = copy start
    question = plain.answer("take {phrase}")
    if plain.question is not none { expect worded.answer("{verb} {phrase}") == question }
  }
}

test "whichever detail I'm offered, a short answer does what its full name does" {
  set_time_limit(120s)
  line = each(
    "look at NAME",
    "move NAME",
    "put NAME on the desk",
    "put the step in NAME",
    "use NAME on the bed",
    "where is NAME",
  )
  var questions = 0
  for start in starts_with_every_detail() {
    for noun in Set.of(Detail.all.flat_map(detail => detail.nouns.words().list())) {
      var asked = copy start
      _ = asked.answer(line.replace("NAME", "the {noun}"))
      question = asked.question else continue
      questions += 1
      for choice in question.choices {
        name = choice.name(start.game.mind)
        expect_alike(asked, name, start, line.replace("NAME", name))
        var answered = copy asked
        _ = answered.answer(name)
        expect answered.question is none
      }
    }
  }

  expect questions > 0
}
