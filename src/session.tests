import ./details { Detail }
import ./helpers { unknown_words }
import ./names { owner_of }
import ./script { spot_view, thing_view }
import ./timeline { Place }

// The answers that many tests expect.
const not_seen = "You can't see that here."
const unlearned = "You do not know that word yet."
const not_understood = "You do not know how to do that. You can say \"help\"."
const say_what = "Say what, too."
const say_where = "Say where, too."
const cannot_move = "You can't move that."
const not_a_place = "That is not a good place for things."
const no_hiding_place = "You do not see a place to hide things there."
const covered = "The trunk is on top of it."
const sill_too_high = "You can't reach what is on the sunny place. It is too high."
const no_idea = "You do not know where that is."
const right_here = "That is right here."
const nothing_to_find = "There is nothing more to find."
const swings_open = "The key turns, and the little door of the post box swings open. There is nothing in the post box."

// Plays lines that are separated by semicolons, and returns the last answer on one line.
fn Session.after(edit self, lines: Str) -> Text {
  var answer = ""
  for line in lines.split(';') {
    answer = @respond(line).lines().map(row => row.trim()).join(" ")
  }

  answer
}

fn after(lines: Str) -> Text {
  var session = Session.new()
  session.after(lines)
}

const verbs = ["look at", "take", "drop", "open", "climb", "go in", "move", "look under", "hide"]

const bare_commands = [
  "look", "hands", "help", "think", "hint", "ask", "climb", "down", "take", "be 9", "xyzzy",
  "look at place", "bye", "take book", "put book on place", "red", "blue", "sunny", "take it",
  "open it", "look under it", "put it in it",
]

// These work at every age.
fn plainest_name(target: Target) -> Text {
  if target is :detail(detail) { return detail.nouns.cut(' ').0 }
  target.names()[target.names().size - 1].1
}

fn plainest_names() -> List<Text> {
  Target.things_and_spots().map(target => plainest_name(target))
}

// Lines that try each verb on each thing and spot, and each thing in each spot.
fn every_line() -> List<Text> {
  nouns = plainest_names()
  single = nouns.flat_map(noun => verbs[..].map(verb => "{verb} {noun}"))
  double = nouns[..Thing.all.size].flat_map(thing => nouns.map(place => "put {thing} in {place}"))
  single + double + bare_commands[..].map(line => "{line}")
}

// The lines that get all that the story needs from each visit, and then end it.
const three = "read book; hide it in cave; hide fish in cave; post paper"
const eight = "be 8; read blue book; climb stool; read red book; open box; post note"
const fifteen = "be 15; read letter; read note; climb stool; read green book"
const forty_four = "be 44; climb stool; read green book; read postcard"
const finale = "think; move trunk; lift the loose board; read page; think"
const up_to_the_finale = "{three}; {eight}; {fifteen}; {forty_four}"

fn whole_story() -> List<Text> {
  "{up_to_the_finale}; {finale}".split(';').map(line => "{line}")
}

// How a player types a hint's sentence back: all of it, up to its comma, or with "it" for its
// thing.
type Manner = whole | brief | with_it

// What a hint says to type, going only by its printed words. It's none once there's nothing to do.
fn suggestion(hint: Str, manner: Manner) -> Text? {
  if hint == nothing_to_find { return none }
  if hint.split('"').get(1) is some(quoted) { return quoted }
  for lead_in in ["Have a good ", " if you ", "You could "] {
    if hint.cut_text(lead_in) is (_, some(advice)) {
      return match manner {
        :whole => advice
        :brief => advice.cut(',').0
        :with_it => with_it_for_the_thing(advice)
      }
    }
  }

  panic("a hint doesn't say what to do")
}

fn with_it_for_the_thing(advice: Str) -> Text {
  if advice.starts_with("put it ") { return advice }
  if advice.starts_with("climb on ") { return "climb on it" }
  "look at it{advice[advice.find_or_end(',')..]}"
}

// The hidden things that I can't get to.
fn out_of_sight(game: Game) -> List<Thing> {
  Thing.all.filter(
    thing => game.place(thing) is :at(spot) and spot.hides and game.out_of_touch(thing) is not none
  )
}

type Typed =
  | be(Age)
  | verb(u8, Target)
  | put(Thing, Spot)
  | bare(u8)
  | where_is(Target)
  | noise(Text)

fn Typed.line(self) -> Text {
  match self {
    :be(age) => "be {age.years}"
    :verb(pick, target) => "{verbs[Int(pick) % verbs.size]} {plainest_name(target)}"
    :put(thing, spot) => "put {plainest_name(:thing(thing))} in {plainest_name(:spot(spot))}"
    :bare(pick) => bare_commands[Int(pick) % bare_commands.size]
    :where_is(target) => "where is {plainest_name(target)}"
    :noise(text) => text
  }
}

test "the end of a line isn't ignored" {
  expect after("hide book in cave; be 8; take the book from the shelf")
    == "You can't reach what is on the shelf. It is too high."
  expect after("hide book in cave; be 8; climb; take the book from the shelf")
    == "You take your red reading book."
  expect after("hide book in cave; be 8; climb; read the book on the shelf").contains("Here is Ben")
  expect after("post the paper under the bed").contains("paper in the cave.")
  expect not after("hide fish in cave; be 8; use key on chest").contains("The key turns")
  expect not after("hide fish in cave; be 8; open box with stool").contains("The key turns")
}

// A session for each age at each stage of the story, up on the stool. Most tests start from these.
fn starts_at_every_stage() -> List<Session> {
  var story = Session.new(), starts = List<Session>()
  for moves in ["look", three, eight, fifteen, forty_four, "think", finale] {
    _ = story.after(moves)
    for age in Age.all {
      var start = copy story
      _ = start.after("be {age.years}; climb")
      starts.push(start)
    }
  }

  starts
}

// The things that a line moves in this visit, each with where it was and where it ends up.
fn Session.moves_made_by(self, line: Str) -> List<(Thing, Place, Place)> {
  var next = copy self
  _ = next.answer(line)
  Thing.all
    .map(thing => (thing, @game.place(thing), next.game.place(thing)))
    .filter(((_, from, to)) => from != to)
}

// The keyhole is part of the post box.
fn places_meant_by(spot: Spot) -> List<Place> {
  if spot == :post_box { [:at(spot), :at(:keyhole)] } else { [:at(spot)] }
}

test "a thing is only taken from the place that I name, and is if it can be" {
  set_time_limit(120s)
  link = each("from", "out of", "off")
  for start in starts_at_every_stage() {
    for spot in Spot.all {
      named = places_meant_by(spot)
      from_there = "{link} {plainest_name(:spot(spot))}"
      for name in Thing.all.map(thing => plainest_name(:thing(thing))) + ["book", "it"] {
        moves = start.moves_made_by("take {name} {from_there}")
        expect moves.all(((_, from, _)) => named.has(from))

        unplaced = start.moves_made_by("take {name}")
        if unplaced is [(_, from, _)] and named.has(from) { expect moves == unplaced }
      }
    }
  }
}

test "a thing only ends up in the place that I name" {
  set_time_limit(120s)
  verb = each("put", "hide", "drop", "move", "post", "use", "turn")
  for start in starts_at_every_stage() {
    for spot in Spot.all {
      named = places_meant_by(spot)
      for thing in Thing.all {
        line = "{verb} {plainest_name(:thing(thing))} in {plainest_name(:spot(spot))}"
        expect start.moves_made_by(line).all(((moved, _, to)) => moved == thing and named.has(to))
      }
    }
  }
}

const every_verb = [
  "look at", "read", "touch", "open", "unlock", "climb", "go in", "take", "get", "lift", "put",
  "hide", "drop", "move", "post", "use", "turn", "look under", "look behind",
]

test "a line that ends in nonsense moves nothing" {
  set_time_limit(120s)
  link = each("from", "off", "out of", "in", "under", "with")
  var session = Session.new()
  _ = session.after("{three}; be 8; take stool")
  for verb in every_verb {
    for name in plainest_names() {
      expect session.moves_made_by("{verb} {name} {link} xyzzy") == []
    }
  }
}

const holding_the_key = "put the fish in the cave; bigger; take the key"

// Checks that two sessions answer their lines alike, and are then alike in every way.
fn expect_alike(start: Session, line: Str, other_start: Session, other_line: Str) {
  var one = copy start, other = copy other_start
  expect (line, one.answer(line)) == (line, other.answer(other_line))
  expect one == other
}

// Lines that can have "it" for the last THING, the last PLACE, or whichever came LATER.
const lines_with_it = [
  "take THING",
  "get THING",
  "get down THING",
  "pick THING up",
  "pick up THING",
  "grab THING",
  "lift THING",
  "drop THING",
  "leave THING",
  "put THING down",
  "move THING",
  "push THING",
  "pull THING",
  "post THING",
  "hide THING",
  "read THING",
  "use THING",
  "turn THING",
  "where is THING",
  "where's THING",
  "where is THING in LATER",
  "play with THING",
  "open LATER with THING",
  "put THING in PLACE",
  "put the stool on PLACE",
  "put down THING on top of PLACE",
  "hide THING inside PLACE",
  "place THING onto PLACE",
  "drop THING into PLACE",
  "leave THING on PLACE",
  "move THING to PLACE",
  "push THING through PLACE",
  "pull THING back to PLACE",
  "post THING in PLACE",
  "put THING under PLACE",
  "put THING behind PLACE",
  "look at LATER",
  "look in LATER",
  "look under LATER",
  "look behind LATER",
  "x LATER",
  "search LATER",
  "touch LATER",
  "open LATER",
  "unlock LATER",
  "climb on LATER",
  "go in LATER",
  "crawl under LATER",
  "get on LATER",
  "get in LATER",
  "get behind LATER",
  "hide in LATER",
  "hide under LATER",
  "take THING from LATER",
  "touch the book on LATER",
  "pull THING out from under LATER",
  "move THING from LATER to PLACE",
  "get THING out of LATER",
  "read the book on LATER",
  "use THING on PLACE",
  "turn THING in PLACE",
  "ask about LATER",
]

const two_books = "put the book in the cave; bigger; climb on the stool"

// Sessions in which "the book" is in doubt, at each age that can have two at hand.
fn starts_with_two_books() -> List<Session> {
  [
    two_books,
    "{two_books}; put blue book on shelf; read blue book",
    "{three}; {eight}; put red book in box; be 15; climb",
    "{three}; {eight}; put red book in box; {fifteen}; {forty_four}; think",
  ][..].map(lines => {
    var session = Session.new()
    _ = session.after(lines)
    session
  })
}

const close_look_at_rug_sawdust = "There is more of it by the desk than anywhere else."

test "I can say where a detail is" {
  expect after("be 8; climb; look at the dots on the shelf")
    .starts_with("They go on right to the end.")
  expect after("be 8; climb; look at the dots on the rug") == not_seen
  expect after("be 8; take the dots from the shelf") == not_seen
}

// `starts_at_every_stage`, and some more with all that can be kept at hand, so that each detail
// answers in one of them.
fn starts_with_every_detail() -> List<Session> {
  kept = "{three}; hide fox in cave; {eight}; put red book in box; put fox in box"
  var story = Session.new(), starts = starts_at_every_stage()
  for moves in ["climb; take fox", kept, fifteen, forty_four, "think; move trunk; climb"][..] {
    _ = story.after(moves)
    starts.push(story)
  }

  starts
}

fn all_starts() -> List<Session> { starts_with_every_detail() + starts_with_two_books() }

// Whether looking at the detail's owner gives the owner's description.
fn Session.describes_owner_of(self, detail: Detail) -> Bool {
  owner = owner_of(detail) else return true
  mind = @game.mind
  if not owner.names().any(name => mind.knows(name.0)) { return false }
  var session = copy self
  answer = session.answer("look at {owner.name(mind)}")
  match detail.owner {
    :thing(thing) => answer.starts_with(thing_view(mind, thing))
    :spot(spot) => answer.starts_with(spot_view(mind, spot))
    :room => true
  }
}

const looking_lines = [
  "look at NAME", "touch NAME", "read NAME", "open NAME", "use NAME", "go in NAME",
]

// Each has the refusal that it gets when its NAME is a detail's.
const refused_lines: List<(Text, Text)> = [
  ("take NAME", cannot_move),
  ("pick NAME up", cannot_move),
  ("get down NAME", cannot_move),
  ("move NAME", cannot_move),
  ("drop NAME", cannot_move),
  ("post NAME", cannot_move),
  ("put NAME under the bed", cannot_move),
  ("put the step on NAME", not_a_place),
  ("hide the step in NAME", not_a_place),
  ("climb on NAME", "You can't climb on that."),
  ("look under NAME", no_hiding_place),
  ("put the step behind NAME", no_hiding_place),
]

test "a thing in a place isn't taken for a detail that has the same words" {
  expect after("{up_to_the_finale}; look at the box in the book")
    .starts_with("Whoever left the one empty")
  expect after("{up_to_the_finale}; take the book from the box")
    == "You can't see that in the toy post box."
  expect after("{up_to_the_finale}; open the book in the box")
    == "You can't see that in the toy post box."
}

test "I'm told where a thing is, and asking doesn't take me there" {
  var session = Session.new()
  expect session.after("where is the fox book") == "The Fox book is on the big bed."
  expect session.after("take it") == "You take the Fox book."
  expect session.after("where is it") == "You have the Fox book."
  expect session.after("put it in the cave; climb; where's the big blue book")
    == "The Fox book is in the cave."
  expect session.after("where is the bear") == "The sleeping bear is in the corner."
  expect session.after("take little fox") == "You take Little Fox."
}

test "I'm told of what's locked in or tidied away, as the past now has it" {
  var session = Session.new()
  expect session.after("put the paper in the mouth; be 8; where is the letter")
    == "The typed letter is in the post box."
  expect session.after("where is the blue book") == "The blue book has been tidied away."
  expect session.after("take it") == not_seen
  expect session.after("be 3; put the fox book in the cave; be 8; where is the blue book")
    == "The blue book is in your den under the bed."
}

const three_books =
  "put the fox book in the cave; be 8; climb; take the red book; be 15; climb; take the green book"

test "a name that fits several things is answered for each, and leaves \"it\" alone" {
  var session = Session.new()
  _ = session.after(three_books)
  expect session.respond("where is the book").lines() == [
    "The blue book is in the space under the bed.",
    "The school reader has been tidied away.",
    "You have the green exercise book.",
  ]
  expect session.after("put it on the wardrobe; where is it")
    == "The green exercise book is on top of the wardrobe."
  expect session.after("look at the trunk; where is the book; where is it")
    == "The trunk is in the corner."
}

test "asking after a place, a detail or nothing" {
  var session = Session.new()
  expect session.after("where is it") == say_what
  expect session.after("where is") == say_what
  expect session.after("Where's?") == say_what
  expect session.after("where is the spoon") == no_idea
  expect session.after("where is the wardrobe") == unlearned
  expect session.after("where is the key") == unlearned
  expect session.after("climb; where is the cave") == right_here
  expect session.after("look at it") == say_what
  expect session.after("take little fox") == "You take Little Fox."
  expect session.after("where is Daddy")
    == "He is a long way down, but the room still smells like him."
  expect session.after("be 15; where is Dad").starts_with("He won't be back until nine.")
}

test "in \"where is it\", it's the last thing, even if a place came later" {
  expect after("look at the bear; look at the bed; where is it")
    == "The sleeping bear is in the corner."
  expect after("look at the bed; where is it") == say_what
}

test "\"where\" is no command without \"is\"" {
  line = each("where", "where book", "where am I", "where are the candles", "where Daddy's book")
  expect after(line) == not_understood
}

test "the help tells of \"where is\" at every age, under \"hands\"" {
  var session = Session.new()
  _ = session.after("be {each(Age.all).years}")
  lines = session.respond("help").lines()
  hands = lines.find_where(line => line.starts_with("    hands")) else panic("no line for hands")
  expect lines[hands + 1] == "    where is the book - if you can't find it"
}

test "a thing that hasn't come yet hasn't been tidied away, and takes no name from a detail" {
  expect after("where is the book") == "The Fox book is on the big bed."
  expect after("where is the star") == no_idea
  expect after("be 15; where is the postcard") == no_idea
  expect after("be 8; climb; where is the page") == after("be 8; climb; look at the page")
}

test "a name that fits a thing means the thing, even if it's gone or out of reach" {
  expect after("post the paper; where is the squiggles")
    == "The squiggle paper is in the red mouth."
  expect after("be 15; climb; where is the letter") == "The typed letter has been tidied away."
  expect after("be 44; where is the ash bed") == after("be 44; look at the ash bed")
}

test "if I say where a thing is, I'm only told of those that are there" {
  expect after("{three_books}; where is the book under the bed")
    == "The blue book is in the space under the bed."
  expect after("{three_books}; where is the book on the shelf") == no_idea
  expect after("{two_books}; put the blue book on the shelf; where is the book on the shelf")
    == "The blue book is on the shelf. Your red reading book is on the shelf."
}

test "asking after a detail does just what looking at it does, if it answers" {
  start = each(starts_with_every_detail())
  mind = start.game.mind
  for detail in Detail.all.filter(detail => mind.knows(detail.since)) {
    name = Target.detail(detail).name(mind)
    if start.describes_owner_of(detail) {
      expect_alike(start, "where is {name}", start, "look at {name}")
    } else {
      expect_alike(start, "where is {name}", start, "where is xyzzy")
    }
  }
}

test "a place is right here once I've noticed it, and asking changes nothing" {
  for start in starts_at_every_stage() {
    for spot in Spot.all {
      var session = copy start
      expected = if start.game.notices(spot) { right_here } else { no_idea }
      expect session.answer("where is {plainest_name(:spot(spot))}") == expected
      expect session == start
    }
  }
}

test "asking doesn't give away a hidden thing that I've never found" {
  (age, name) = each(
    (8, "key"),
    (8, "fish"),
    (8, "fish in the gap"),
    (15, "green book"),
    (15, "form"),
    (44, "postcard"),
    (44, "page"),
  )
  var start = Session.new()
  _ = start.after("be {age}")
  expect_alike(start, "where is the {name}", start, "where is the spoon")
}

test "a hidden thing that I can get to is no secret" {
  expect after("where is the fish") == "The shiny fish is in the crack."
  expect after("be 15; climb; where is the form")
    == "The green exercise book is on top of the wardrobe."
}

test "I'm told where I hid the fish, at every age" {
  var session = Session.new()
  expect session.after("put the fish in the cave; be 15; where is the key")
    == "The brass key is in the space under the bed."
  expect session.after("take it") == not_seen
  expect session.after("be 8; where is the fish") == "The fish key is in your den under the bed."
  expect session.after("open the post box; Where is the key?") == "The fish key is in the keyhole."
}

test "at eight, \"the fish\" is the key that I found, wherever it has got to" {
  expect after("look in the crack; be 8; where is the fish")
    == "The fish key is in the gap behind the wardrobe."
  expect after("take the fish; be 8; where is the fish") == "The fish key has been tidied away."
}

test "a thing that I've been shown can be asked after once it's out of reach" {
  finding = each(
    "look on the wardrobe",
    "read the green book",
    "look at the staples",
    "where is the form",
    "where is the book",
  )
  expect after("be 15; climb; {finding}; get down; look at the trunk; where is the form")
    == "The green exercise book is on top of the wardrobe."
}

test "a thing that a hint named, or that the key showed me, can be asked after too" {
  on_the_stool = "{three}; {eight}; think; be 15; read letter; read note; climb"
  expect after("{on_the_stool}; hint; get down; where is it")
    == "The green exercise book is on top of the wardrobe."
  expect after(
    "{holding_the_key}; open box; be 44; take key; open box; take key; where is the card"
  ) == "The postcard is in the toy post box."
}

test "a glimpse doesn't find a thing, and nor does having been near it" {
  expect after("be 8; look behind the wardrobe; where is the key") == no_idea
  expect after("be 15; look on the wardrobe; climb; get down; where is the form") == no_idea
  expect after("be 44; look in the box; where is the postcard") == no_idea
  expect after("{up_to_the_finale}; think; where is the page") == no_idea
}

test "what I find is known to my older selves, and not to my younger ones" {
  expect after("be 15; climb; read the form; be 44; where is the form")
    == "The green exercise book is on top of the wardrobe."
  expect after("be 44; climb; read the form; be 15; where is the form") == no_idea
}

test "a thing stays found when I change the past" {
  found = "hide fish in cave; be 8; open box; be 44; look in the box"
  expect after("{found}; be 3; take fish; be 44; where is the postcard")
    == "The postcard is in the toy post box."
}

// What `where is` should say of a thing, worded from the timeline alone.
fn true_whereabouts(game: Game, thing: Thing) -> Text {
  name = thing_name(game.mind, thing)
  answer = match game.timeline.place(game.mind.age, thing) {
    :at(spot) => "{name} is {at_spot(game.mind, spot)}."
    :held => "you have {name}."
    :elsewhere => "{name} has been tidied away."
  }

  answer.lower_ascii()
}

// Asks after every thing. `named` has each thing that I've been shown, with my age at the time.
fn Session.expect_fair_whereabouts(self, named: Set<(Age, Thing)>) {
  game = @game
  age = game.age()
  for thing in Thing.all {
    var asked = copy self
    answer = asked.answer("where is {plainest_name(:thing(thing))}")
    was_named = Age.all.any(then => then.years <= age.years and named.has((then, thing)))
    is_unfound = thing.home.hides and not was_named and game.out_of_touch(thing) is not none
    expect asked.game == game and unknown_words(age, answer) == []
    if age.years < thing.arrives.years or is_unfound {
      expect (answer == no_idea or answer == unlearned) and asked == self
    } else {
      expect answer.lower_ascii() == true_whereabouts(game, thing) and asked.recent.thing == thing
    }
  }
}

test "whatever I've typed, I'm told truly of what I've been shown, and of no secret" (
  rounds: List<(u8, List<Typed>)>,
) {
  set_time_limit(120s)
  var session = Session.new(), named = Set<(Age, Thing)>()
  for (hints, lines) in rounds {
    for _ in 0..Int(hints) % 12 {
      hint = session.answer_noting("hint", edit named)
      _ = session.answer_noting(suggestion(hint, :whole) else break, edit named)
    }

    for typed in lines { _ = session.answer_noting(typed.line(), edit named) }
    for age in Age.all {
      var visit = copy session
      visit.question = none
      if visit.game.age() != age { _ = visit.answer("be {age.years}") }
      visit.expect_fair_whereabouts(named)
    }
  }
}

// Answers a line, and notes each thing that it leaves as the last thing, or says is somewhere.
fn Session.answer_noting(edit self, line: Str, edit named: Set<(Age, Thing)>) -> Text {
  answer = @answer(line)
  for thing in Thing.all.filter(thing => @game.place(thing) != :elsewhere) {
    // The narrator has no name for a spot that I haven't noticed.
    if @game.place(thing) is :at(spot) and not @game.notices(spot) { continue }
    name = @name(thing)
    is_listed = @game.place(thing) is :at(spot) and answer.lines().any(row => {
      row.starts_with("{capitalized(at_spot(@game.mind, spot))}:") and row.contains(name)
    })

    is_told = answer.lower_ascii().contains(true_whereabouts(@game, thing))
    if is_listed or is_told or @recent.thing == thing { named.add((@game.age(), thing)) }
  }

  answer
}

// Leaves me at forty-four, with a thought to go before I know of the loose board.
const riddle_read =
  "read the book; put the fish in the cave; be 8; open the box; be 44; read the postcard"

test "there's no hiding place under the bear, though I can look there" {
  var session = Session.new()
  expect session.after("read the book; hide the book under the bear") == no_hiding_place
  expect session.after("where is the book") == "The Fox book is on the big bed."
  expect session.after("look under the bear")
    == "This is where the bear sleeps. In the corner: the sleeping bear."
  expect session.after("take the book; put it under the sleeping bear") == no_hiding_place
  expect session.after("hands") == "You have the Fox book."
  expect session.after("be 8; take the note; put the note under the trunk") == no_hiding_place
  expect session.after("hands") == "You have the loopy note."
}

test "once I know of the hollow, that's what is under the trunk" {
  var session = Session.new()
  expect session.after("{riddle_read}; put the postcard under the trunk") == no_hiding_place
  expect session.after("think; put the postcard under the trunk") == covered
  expect session.after("where is the postcard") == "The postcard is in the toy post box."
  expect session.after("move the trunk; put the postcard under the trunk") == no_hiding_place
}

// Whether the line moves a thing to where it won't be kept for later visits.
fn Session.leaves_a_thing_out(self, line: Str) -> Bool {
  @moves_made_by(line).any(((_, _, to)) => not (to is :at(spot) and spot.hides))
}

fn Session.things_at_hand(self) -> List<Thing> {
  Thing.all.filter(thing => @game.out_of_touch(thing) is none)
}

test "a thing that I put under or behind anything is hidden, or stays where it was" {
  set_time_limit(120s)
  verb = each("hide", "put", "place", "drop", "leave", "move", "push", "pull", "post")
  side = each("under", "behind", "back under", "down in behind")
  covers = plainest_names() + ["it", "the back", "the candles"]
  for start in starts_with_every_detail() {
    for thing in start.things_at_hand() {
      lines = covers.map(cover => "{verb} {start.name(thing)} {side} {cover}")
      expect lines.filter(line => start.leaves_a_thing_out(line)) == []
    }
  }
}

test "a thing that I hide under something isn't left out if I go on to name a place" {
  set_time_limit(120s)
  start = each(starts_with_every_detail())
  for thing in start.things_at_hand() {
    for place in Spot.all.map(spot => plainest_name(:spot(spot))) {
      lines = plainest_names().map(cover => "hide {start.name(thing)} under {cover} in {place}")
      expect lines.filter(line => start.leaves_a_thing_out(line)) == []
    }
  }
}

test "the trunk can be moved from where it is, and only from there" {
  var session = Session.new()
  expect session.after("be 44; move the trunk from the rug to the corner")
    == "You can't see that on the rug."
  expect session.after("move the trunk out of the corner") == "You put the trunk on the rug."
  expect session.after("move the trunk from the rug to the corner")
    == "You put the trunk in the corner."
  expect session.after("push the trunk from the corner to the rug")
    == "You put the trunk on the rug."
  expect session.after("where is the trunk") == "The trunk is on the rug."
}

test "I can say where a thing is as I open, touch, move or pull it" {
  var session = Session.new()
  expect session.after("open the book on the table") == "You can't see that on the table."
  expect session.after("touch the step on the rug")
    == "If you climb on it, you are big. It is too heavy for you."
  expect session.after("open the book on the bed") == after("open the book")
  expect session.after("move the book from the bed to the table")
    == "You put the Fox book on the table."
  expect session.after("move the book on the bed") == "You put the Fox book on the big bed."
  expect session.after("hide the fish in the cave; be 8; open box; pull the key out of the keyhole")
    == "You take the fish key."
  expect session.after("hands") == "You have the fish key."
}

test "where I say a thing is isn't taken for where it's to go, or for part of a name" {
  not_in_cave = "You can't see that in the cave."
  expect after("pull the book out from under the bed") == not_in_cave
  expect after("move the book to the bed from the cave") == not_in_cave
  expect after("put the paper on the bed in the cave") == "You can't see that on the big bed."
  expect after("climb; get down the fox from the table") == "You can't see that on the table."
  expect after("put the book in the cave; be 8; read the blue book; take the book from the boat")
    == "You can't see that on the bed."
}

// NAME is a thing's, and WHERE is where it's said to be.
const lines_that_say_where = [
  "look at NAME WHERE",
  "read NAME WHERE",
  "touch NAME WHERE",
  "play with NAME WHERE",
  "open NAME WHERE",
  "open the mouth with NAME WHERE",
  "look under NAME WHERE",
  "climb on NAME WHERE",
  "get on NAME WHERE",
  "go to NAME WHERE",
  "take NAME WHERE",
  "pick up NAME WHERE",
  "get down NAME WHERE",
  "move NAME WHERE to the table",
  "push NAME WHERE back onto the bed",
  "pull NAME WHERE into the cave",
  "post NAME WHERE through the door",
  "put NAME WHERE on the door",
  "put NAME WHERE on the step",
  "put NAME WHERE on the candles",
  "leave NAME WHERE behind the table",
  "use NAME WHERE on the door",
  "use the step on NAME WHERE",
]

// In these, "from" would say where the step is.
const lines_with_a_second_thing = ["put the step on NAME WHERE", "hide the step under NAME WHERE"]

// In these, "in" or "on" would say where the thing is to go, or what it's used on.
const lines_that_say_whence = [
  "move NAME WHERE",
  "push NAME WHERE",
  "pull out NAME WHERE",
  "drop NAME WHERE",
  "post NAME WHERE",
  "use NAME WHERE",
  "put NAME WHERE down",
  "put NAME WHERE on the bed",
  "post NAME WHERE through the mouth",
  "hide NAME WHERE under the bed",
  "move NAME to the cave WHERE",
  "put NAME in the mouth WHERE",
]

// The ways to say that a thing is in a spot, such as "on the bed".
fn ways_to_say_in(mind: mind.Mind, spot: Spot) -> List<Text> {
  var ways: List<Text> = [at_spot(mind, spot), "in {plainest_name(:spot(spot))}"]
  if spot == :bed { ways.push("on the boat") }
  if spot == :under_bed { ways.push("under the bed") }
  if spot == :behind_wardrobe {
    ways.extend(["behind the giant", "in the crack behind the giant"])
  }

  if spot == :keyhole { ways.push("in the keyhole in the post box") }
  ways
}

fn Session.expect_whereabouts_to_count(self, wording: Str, thing: Thing, spot: Spot, said: Str) {
  line = wording.replace("NAME", @name(thing))
  if places_meant_by(spot).has(@game.place(thing)) {
    expect_alike(self, line.replace("WHERE", said), self, line.replace("WHERE", ""))
  } else {
    var session = copy self
    refusal = "You can't see that {at_spot(@game.mind, spot)}."
    expect "{line} {said}: {session.answer(line.replace("WHERE", said))}"
      == "{line} {said}: {refusal}"
    expect session == self
  }
}

test "saying where a thing is changes nothing if it's there, and is refused if it isn't" {
  set_time_limit(120s)
  start = each(all_starts())
  mind = start.game.mind
  for thing in Thing.all.filter(thing => start.game.out_of_touch(thing) != :not_here) {
    // To get down the stool is to get off it.
    wordings = lines_that_say_where[..].filter(
      wording => thing != :stool or wording != "get down NAME WHERE"
    )

    // Nothing can be on the door, which is why the lines can use it as a second place.
    for spot in Spot.all.filter(spot => start.game.notices(spot) and spot != :door_frame) {
      ways = ways_to_say_in(mind, spot)
      for wording in wordings + lines_with_a_second_thing {
        for said in ways {
          start.expect_whereabouts_to_count(wording, thing, spot, said)
        }
      }

      name = Target.spot(spot).name(mind)
      sources = ways.map(way => "from {way}") + ["from {name}", "out of {name}", "off {name}"]
      for wording in wordings + lines_that_say_whence {
        for said in sources {
          start.expect_whereabouts_to_count(wording, thing, spot, said)
        }
      }
    }
  }
}

test "of two places, the first is where the thing is, unless they're one place" {
  in_the_cave = "You put the Fox book in the cave. It will be safe there."
  expect after("put the book on the bed in the cave") == in_the_cave
  expect after("put the book in the cave under the bed") == in_the_cave
  expect after("hide the book in the cave; put the book under the bed on the table")
    == "You put the Fox book on the table."
  expect after("hide the book in the cave; pull the book out of the cave under the bed")
    == "You take the Fox book."
  expect after("put the paper in the crack behind the giant").ends_with("It will be safe there.")
  expect after("be 8; put the note in the slot in the box").ends_with("It will be safe there.")
  expect after("be 8; put the note in the box through the slot").ends_with("It will be safe there.")
  expect after("be 15; put the stool on the marks on the wardrobe") == not_a_place
  expect after("hide the book under the bear in the corner") == no_hiding_place
  expect after("hide the book in the corner under the bear") == no_hiding_place
}

test "I can say where the key is as I use it" {
  line = each(
    "use the key from the cave",
    "use the key in the cave on the box",
    "open the box with the key from under the bed",
    "put the key from the den in the keyhole in the box",
  )
  expect after("put the fish in the cave; be 8; {line}") == swings_open
  expect after("{holding_the_key}; {line}") == "You can't see that in your den under the bed."
}

test "the loose board is in the corner, once I've worked it out" {
  hollow = after("{riddle_read}; think; move the trunk; lift the loose board")
  expect hollow.ends_with("In the hollow under the loose board: the folded page.")

  var session = Session.new()
  expect session.after("{riddle_read}; lift the loose board in the corner")
    == "You can't see that in the corner."
  expect session.after("pick up the loose board") == not_seen
  expect session.after("think; lift the loose board in the corner") == covered
  expect session.after("move the trunk; where is the loose board in the corner") == right_here
  expect session.after("lift the loose board on the rug") == "You can't see that on the rug."
  expect session.after("lift the loose board in the corner") == hollow
  expect session.after("look at the loose board in the corner") == hollow
  expect session.after("pick up the loose board") == hollow
}

const board_names = ["the loose board", "the floorboard", "the hollow under the loose board"]

test "any line can say that the board is in the corner, and gives nothing away by it" {
  set_time_limit(120s)
  name = each(board_names)
  nonsense = name.replace("board", "xyzzy").replace("hollow", "xyzzy")

  // After "hide", the corner would be where the board is to go.
  lines = lines_with_it[..]
    .filter(line => line != "hide THING")
    .map(line => line.replace("LATER", "NAME").replace("PLACE", "NAME"))
  for start in starts_with_every_detail() {
    for wording in lines {
      // The board is named once, as the line's thing if it has no other part for it.
      line = if wording.contains("NAME") {
        wording.replace("THING", "the stool")
      } else {
        wording.replace("THING", "NAME")
      }

      other = if start.game.notices(:under_board) { name } else { "{nonsense} in the corner" }
      expect_alike(
        start,
        line.replace("NAME", "{name} in the corner"),
        start,
        line.replace("NAME", other),
      )
    }
  }
}
