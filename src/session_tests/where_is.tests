// Rules 5, 8 and 9: asking where a thing is, and what I've found.
import ../details { Detail }
import ../helpers { unknown_words }

test "I'm told where a thing is, and asking doesn't take me there" {
  var session = Session.new()
  expect session.after("where is the fox book") == "The Fox book is on the big bed."
  expect session.after("take it") == "You take the Fox book."
  expect session.after("where is it") == "You have the Fox book."
  expect session.after("put it in the cave; climb; where's the big blue book")
    == "The Fox book is in the cave."
  expect session.after("where is the bear") == "The sleeping bear is in the corner."
  expect session.after("take little fox") == "You take Little Fox."
}

test "I'm told of what's locked in or tidied away, as the past now has it" {
  var session = Session.new()
  expect session.after("put the paper in the mouth; be 8; where is the letter")
    == "The typed letter is in the post box."
  expect session.after("where is the blue book") == "The blue book has been tidied away."
  expect session.after("take it") == not_seen
  expect session.after("be 3; put the fox book in the cave; be 8; where is the blue book")
    == "The blue book is in your den under the bed."
}

const three_books =
  "put the fox book in the cave; be 8; climb; take the red book; be 15; climb; take the green book"

test "a name that fits several things is answered for each, and leaves \"it\" alone" {
  var session = Session.new()
  _ = session.after(three_books)
  expect session.respond("where is the book").lines() == [
    "The blue book is in the space under the bed.",
    "The school reader has been tidied away.",
    "You have the green exercise book.",
  ]
  expect session.after("put it on the wardrobe; where is it")
    == "The green exercise book is on top of the wardrobe."
  expect session.after("look at the trunk; where is the book; where is it")
    == "The trunk is in the corner."
}

test "asking after a place, a detail or nothing" {
  var session = Session.new()
  expect session.after("where is it") == say_what
  expect session.after("where is") == say_what
  expect session.after("Where's?") == say_what
  expect session.after("where is the spoon") == no_idea
  expect session.after("where is the wardrobe") == unlearned
  expect session.after("where is the key") == unlearned
  expect session.after("climb; where is the cave") == right_here
  expect session.after("look at it") == say_what
  expect session.after("take little fox") == "You take Little Fox."
  expect session.after("where is Daddy")
    == "He is a long way down, but the room still smells like him."
  expect session.after("be 15; where is Dad").starts_with("He won't be back until nine.")
}

test "in \"where is it\", it's the last thing, even if a place came later" {
  expect after("look at the bear; look at the bed; where is it")
    == "The sleeping bear is in the corner."
  expect after("look at the bed; where is it") == say_what
}

test "\"where\" is no command without \"is\"" {
  line = each("where", "where book", "where am I", "where are the candles", "where Daddy's book")
  expect after(line) == not_understood
}

test "the help tells of \"where is\" at every age, under \"hands\"" {
  var session = Session.new()
  _ = session.after("be {each(Age.all).years}")
  lines = session.respond("help").lines()
  hands = lines.find_where(line => line.starts_with("    hands")) else panic("no line for hands")
  expect lines[hands + 1] == "    where is the book - if you can't find it"
}

test "a thing that hasn't come yet hasn't been tidied away, and takes no name from a detail" {
  expect after("where is the book") == "The Fox book is on the big bed."
  expect after("where is the star") == no_idea
  expect after("be 15; where is the postcard") == no_idea
  expect after("be 8; climb; where is the page") == after("be 8; climb; look at the page")
}

test "a name that fits a thing means the thing, even if it's gone or out of reach" {
  expect after("post the paper; where is the squiggles")
    == "The squiggle paper is in the red mouth."
  expect after("be 15; climb; where is the letter") == "The typed letter has been tidied away."
  expect after("be 44; where is the ash bed") == after("be 44; look at the ash bed")
}

test "if I say where a thing is, I'm only told of those that are there" {
  expect after("{three_books}; where is the book under the bed")
    == "The blue book is in the space under the bed."
  expect after("{three_books}; where is the book on the shelf") == no_idea
  expect after("{two_books}; put the blue book on the shelf; where is the book on the shelf")
    == "The blue book is on the shelf. Your red reading book is on the shelf."
}

test "asking after a detail does just what looking at it does, if it answers" {
  start = each(starts_with_every_detail())
  mind = start.game.mind
  for detail in Detail.all.filter(detail => mind.knows(detail.since)) {
    name = Target.detail(detail).name(mind)
    if start.describes_owner_of(detail) {
      expect_alike(start, "where is {name}", start, "look at {name}")
    } else {
      expect_alike(start, "where is {name}", start, "where is xyzzy")
    }
  }
}

test "a place is right here once I've noticed it, and asking changes nothing" {
  for start in starts_at_every_stage() {
    for spot in Spot.all {
      var session = copy start
      expected = if start.game.notices(spot) { right_here } else { no_idea }
      expect session.answer("where is {plainest_name(:spot(spot))}") == expected
      expect session == start
    }
  }
}

test "asking doesn't give away a hidden thing that I've never found" {
  (age, name) = each(
    (8, "key"),
    (8, "fish"),
    (8, "fish in the gap"),
    (15, "green book"),
    (15, "form"),
    (44, "postcard"),
    (44, "page"),
  )
  var start = Session.new()
  _ = start.after("be {age}")
  expect_alike(start, "where is the {name}", start, "where is the spoon")
}

test "a hidden thing that I can get to is no secret" {
  expect after("where is the fish") == "The shiny fish is in the crack."
  expect after("be 15; climb; where is the form")
    == "The green exercise book is on top of the wardrobe."
}

test "I'm told where I hid the fish, at every age" {
  var session = Session.new()
  expect session.after("put the fish in the cave; be 15; where is the key")
    == "The brass key is in the space under the bed."
  expect session.after("take it") == not_seen
  expect session.after("be 8; where is the fish") == "The fish key is in your den under the bed."
  expect session.after("open the post box; Where is the key?") == "The fish key is in the keyhole."
}

test "at eight, \"the fish\" is the key that I found, wherever it has got to" {
  expect after("look in the crack; be 8; where is the fish")
    == "The fish key is in the gap behind the wardrobe."
  expect after("take the fish; be 8; where is the fish") == "The fish key has been tidied away."
}

test "a thing that I've been shown can be asked after once it's out of reach" {
  finding = each(
    "look on the wardrobe",
    "read the green book",
    "look at the staples",
    "where is the form",
    "where is the book",
  )
  expect after("be 15; climb; {finding}; get down; look at the trunk; where is the form")
    == "The green exercise book is on top of the wardrobe."
}

test "a thing that a hint named, or that the key showed me, can be asked after too" {
  on_the_stool = "{three}; {eight}; think; be 15; read letter; read note; climb"
  expect after("{on_the_stool}; hint; get down; where is it")
    == "The green exercise book is on top of the wardrobe."
  expect after(
    "{holding_the_key}; open box; be 44; take key; open box; take key; where is the card"
  ) == "The postcard is in the toy post box."
}

test "a glimpse doesn't find a thing, and nor does having been near it" {
  expect after("be 8; look behind the wardrobe; where is the key") == no_idea
  expect after("be 15; look on the wardrobe; climb; get down; where is the form") == no_idea
  expect after("be 44; look in the box; where is the postcard") == no_idea
  expect after("{up_to_the_finale}; think; where is the page") == no_idea
}

test "what I find is known to my older selves, and not to my younger ones" {
  expect after("be 15; climb; read the form; be 44; where is the form")
    == "The green exercise book is on top of the wardrobe."
  expect after("be 44; climb; read the form; be 15; where is the form") == no_idea
}

test "a thing stays found when I change the past" {
  found = "hide fish in cave; be 8; open box; be 44; look in the box"
  expect after("{found}; be 3; take fish; be 44; where is the postcard")
    == "The postcard is in the toy post box."
}

// What `where is` should say of a thing, worded from the timeline alone.
fn true_whereabouts(game: Game, thing: Thing) -> Text {
  name = thing_name(game.mind, thing)
  answer = match game.timeline.place(game.mind.age, thing) {
    :at(spot) => "{name} is {at_spot(game.mind, spot)}."
    :held => "you have {name}."
    :elsewhere => "{name} has been tidied away."
  }

  answer.lower_ascii()
}

// Asks after every thing. `named` has each thing that I've been shown, with my age at the time.
fn Session.expect_fair_whereabouts(self, named: Set<(Age, Thing)>) {
  game = @game
  age = game.age()
  for thing in Thing.all {
    var asked = copy self
    answer = asked.answer("where is {plainest_name(:thing(thing))}")
    was_named = Age.all.any(then => then.years <= age.years and named.has((then, thing)))
    is_unfound = thing.home.hides and not was_named and game.out_of_touch(thing) is not none
    expect asked.game == game and unknown_words(age, answer) == []
    if age.years < thing.arrives.years or is_unfound {
      expect (answer == no_idea or answer == unlearned) and asked == self
    } else {
      expect answer.lower_ascii() == true_whereabouts(game, thing) and asked.recent.thing == thing
    }
  }
}

// Answers a line, and notes each thing that it leaves as the last thing, or says is somewhere.
fn Session.answer_noting(edit self, line: Str, edit named: Set<(Age, Thing)>) -> Text {
  answer = @answer(line)
  for thing in Thing.all.filter(thing => @game.place(thing) != :elsewhere) {
    // The narrator has no name for a spot that I haven't noticed.
    if @game.place(thing) is :at(spot) and not @game.notices(spot) { continue }
    name = @name(thing)
    is_listed = @game.place(thing) is :at(spot) and answer.lines().any(row => {
      row.starts_with("{capitalized(at_spot(@game.mind, spot))}:") and row.contains(name)
    })

    is_told = answer.lower_ascii().contains(true_whereabouts(@game, thing))
    if is_listed or is_told or @recent.thing == thing { named.add((@game.age(), thing)) }
  }

  answer
}

test "whatever I've typed, I'm told truly of what I've been shown, and of no secret" (
  rounds: List<(u8, List<Typed>)>,
) {
  set_time_limit(120s)
  var session = Session.new(), named = Set<(Age, Thing)>()
  for (hints, lines) in rounds {
    for _ in 0..Int(hints) % 12 {
      hint = session.answer_noting("hint", edit named)
      _ = session.answer_noting(suggestion(hint, :whole) else break, edit named)
    }

    for typed in lines { _ = session.answer_noting(typed.line(), edit named) }
    for age in Age.all {
      var visit = copy session
      visit.question = none
      if visit.game.age() != age { _ = visit.answer("be {age.years}") }
      visit.expect_fair_whereabouts(named)
    }
  }
}
