// What the tests of whole lines share. The tests are in session_tests/, in a file for each rule.
import ./details { Detail }
import ./names { owner_of }
import ./script { spot_view, thing_view }
import ./timeline { Place }

// ---- Playing lines, and comparing what they do ----

// Plays lines that are separated by semicolons, and returns the last answer on one line.
fn Session.after(edit self, lines: Str) -> Text {
  var answer = ""
  for line in lines.split(';') {
    answer = @respond(line).lines().map(row => row.trim()).join(" ")
  }

  answer
}

fn after(lines: Str) -> Text {
  var session = Session.new()
  session.after(lines)
}

// Checks that two sessions answer their lines alike, and are then alike in every way.
fn expect_alike(start: Session, line: Str, other_start: Session, other_line: Str) {
  var one = copy start, other = copy other_start
  expect (line, one.answer(line)) == (line, other.answer(other_line))
  expect one == other
}

// The things that a line moves in this visit, each with where it was and where it ends up.
fn Session.moves_made_by(self, line: Str) -> List<(Thing, Place, Place)> {
  var next = copy self
  _ = next.answer(line)
  Thing.all
    .map(thing => (thing, @game.place(thing), next.game.place(thing)))
    .filter(((_, from, to)) => from != to)
}

// Whether looking at the detail's owner gives the owner's description.
fn Session.describes_owner_of(self, detail: Detail) -> Bool {
  owner = owner_of(detail) else return true
  mind = @game.mind
  if not owner.names().any(name => mind.knows(name.0)) { return false }
  var session = copy self
  answer = session.answer("look at {owner.name(mind)}")
  match detail.owner {
    :thing(thing) => answer.starts_with(thing_view(mind, thing))
    :spot(spot) => answer.starts_with(spot_view(mind, spot))
    :room => true
  }
}

// The hidden things that I can't get to.
fn out_of_sight(game: Game) -> List<Thing> {
  Thing.all.filter(
    thing => game.place(thing) is :at(spot) and spot.hides and game.out_of_touch(thing) is not none
  )
}

// ---- Answers ----

const not_seen = "You can't see that here."
const unlearned = "You do not know that word yet."
const not_understood = "You do not know how to do that. You can say \"help\"."
const say_what = "Say what, too."
const say_where = "Say where, too."
const cannot_move = "You can't move that."
const not_a_place = "That is not a good place for things."
const no_hiding_place = "You do not see a place to hide things there."
const covered = "The trunk is on top of it."
const sill_too_high = "You can't reach what is on the sunny place. It is too high."
const no_idea = "You do not know where that is."
const right_here = "That is right here."
const nothing_to_find = "There is nothing more to find."
const swings_open = "The key turns, and the little door of the post box swings open. There is nothing in the post box."
const close_look_at_rug_sawdust = "There is more of it by the desk than anywhere else."

// ---- The story, and other ways to set the scene ----

// The lines that get all that the story needs from each visit, and then end it.
const three = "read book; hide it in cave; hide fish in cave; post paper"
const eight = "be 8; read blue book; climb stool; read red book; open box; post note"
const fifteen = "be 15; read letter; read note; climb stool; read green book"
const forty_four = "be 44; climb stool; read green book; read postcard"
const finale = "think; move trunk; lift the loose board; read page; think"
const up_to_the_finale = "{three}; {eight}; {fifteen}; {forty_four}"

fn whole_story() -> List<Text> {
  "{up_to_the_finale}; {finale}".split(';').map(line => "{line}")
}

const holding_the_key = "put the fish in the cave; bigger; take the key"
const two_books = "put the book in the cave; bigger; climb on the stool"

// Leaves me at forty-four, with a thought to go before I know of the loose board.
const riddle_read =
  "read the book; put the fish in the cave; be 8; open the box; be 44; read the postcard"

// ---- Sessions to start from ----

// A session for each age at each stage of the story, up on the stool. Most tests start from these.
fn starts_at_every_stage() -> List<Session> {
  var story = Session.new(), starts = List<Session>()
  for moves in ["look", three, eight, fifteen, forty_four, "think", finale] {
    _ = story.after(moves)
    for age in Age.all {
      var start = copy story
      _ = start.after("be {age.years}; climb")
      starts.push(start)
    }
  }

  starts
}

// `starts_at_every_stage`, and some more with all that can be kept at hand, so that each detail
// answers in one of them.
fn starts_with_every_detail() -> List<Session> {
  kept = "{three}; hide fox in cave; {eight}; put red book in box; put fox in box"
  var story = Session.new(), starts = starts_at_every_stage()
  for moves in ["climb; take fox", kept, fifteen, forty_four, "think; move trunk; climb"][..] {
    _ = story.after(moves)
    starts.push(story)
  }

  starts
}

// Sessions in which "the book" is in doubt, at each age that can have two at hand.
fn starts_with_two_books() -> List<Session> {
  [
    two_books,
    "{two_books}; put blue book on shelf; read blue book",
    "{three}; {eight}; put red book in box; be 15; climb",
    "{three}; {eight}; put red book in box; {fifteen}; {forty_four}; think",
  ][..].map(lines => {
    var session = Session.new()
    _ = session.after(lines)
    session
  })
}

fn all_starts() -> List<Session> { starts_with_every_detail() + starts_with_two_books() }

// ---- Names and lines to try ----

// These work at every age.
fn plainest_name(target: Target) -> Text {
  if target is :detail(detail) { return detail.nouns.cut(' ').0 }
  target.names()[target.names().size - 1].1
}

fn plainest_names() -> List<Text> {
  Target.things_and_spots().map(target => plainest_name(target))
}

const board_names = ["the loose board", "the floorboard", "the hollow under the loose board"]

const every_verb = [
  "look at", "read", "touch", "open", "unlock", "climb", "go in", "take", "get", "lift", "put",
  "hide", "drop", "move", "post", "use", "turn", "look under", "look behind",
]

const verbs = ["look at", "take", "drop", "open", "climb", "go in", "move", "look under", "hide"]

const bare_commands = [
  "look", "hands", "help", "think", "hint", "ask", "climb", "down", "take", "be 9", "xyzzy",
  "look at place", "bye", "take book", "put book on place", "red", "blue", "sunny", "take it",
  "open it", "look under it", "put it in it",
]

// Lines that try each verb on each thing and spot, and each thing in each spot.
fn every_line() -> List<Text> {
  nouns = plainest_names()
  single = nouns.flat_map(noun => verbs[..].map(verb => "{verb} {noun}"))
  double = nouns[..Thing.all.size].flat_map(thing => nouns.map(place => "put {thing} in {place}"))
  single + double + bare_commands[..].map(line => "{line}")
}

type Typed =
  | be(Age)
  | verb(u8, Target)
  | put(Thing, Spot)
  | bare(u8)
  | where_is(Target)
  | noise(Text)

fn Typed.line(self) -> Text {
  match self {
    :be(age) => "be {age.years}"
    :verb(pick, target) => "{verbs[Int(pick) % verbs.size]} {plainest_name(target)}"
    :put(thing, spot) => "put {plainest_name(:thing(thing))} in {plainest_name(:spot(spot))}"
    :bare(pick) => bare_commands[Int(pick) % bare_commands.size]
    :where_is(target) => "where is {plainest_name(target)}"
    :noise(text) => text
  }
}

// ---- Templates, in which each word in capitals is replaced ----

const looking_lines = [
  "look at NAME", "touch NAME", "read NAME", "open NAME", "use NAME", "go in NAME",
]

// Each has the refusal that it gets when its NAME is a detail's.
const refused_lines: List<(Text, Text)> = [
  ("take NAME", cannot_move),
  ("pick NAME up", cannot_move),
  ("get down NAME", cannot_move),
  ("move NAME", cannot_move),
  ("drop NAME", cannot_move),
  ("post NAME", cannot_move),
  ("put NAME under the bed", cannot_move),
  ("put the step on NAME", not_a_place),
  ("hide the step in NAME", not_a_place),
  ("climb on NAME", "You can't climb on that."),
  ("look under NAME", no_hiding_place),
  ("put the step behind NAME", no_hiding_place),
]

// Lines that can have "it" for the last THING, the last PLACE, or whichever came LATER.
const lines_with_it = [
  "take THING",
  "get THING",
  "get down THING",
  "pick THING up",
  "pick up THING",
  "grab THING",
  "lift THING",
  "drop THING",
  "leave THING",
  "put THING down",
  "move THING",
  "push THING",
  "pull THING",
  "post THING",
  "hide THING",
  "read THING",
  "use THING",
  "turn THING",
  "where is THING",
  "where's THING",
  "where is THING in LATER",
  "play with THING",
  "open LATER with THING",
  "put THING in PLACE",
  "put the stool on PLACE",
  "put down THING on top of PLACE",
  "hide THING inside PLACE",
  "place THING onto PLACE",
  "drop THING into PLACE",
  "leave THING on PLACE",
  "move THING to PLACE",
  "push THING through PLACE",
  "pull THING back to PLACE",
  "post THING in PLACE",
  "put THING under PLACE",
  "put THING behind PLACE",
  "look at LATER",
  "look in LATER",
  "look under LATER",
  "look behind LATER",
  "x LATER",
  "search LATER",
  "touch LATER",
  "open LATER",
  "unlock LATER",
  "climb on LATER",
  "go in LATER",
  "crawl under LATER",
  "get on LATER",
  "get in LATER",
  "get behind LATER",
  "hide in LATER",
  "hide under LATER",
  "take THING from LATER",
  "touch the book on LATER",
  "pull THING out from under LATER",
  "move THING from LATER to PLACE",
  "get THING out of LATER",
  "read the book on LATER",
  "use THING on PLACE",
  "turn THING in PLACE",
  "ask about LATER",
]

// ---- Following hints ----

// How a player types a hint's sentence back: all of it, up to its comma, or with "it" for its
// thing.
type Manner = whole | brief | with_it

// What a hint says to type, going only by its printed words. It's none once there's nothing to do.
fn suggestion(hint: Str, manner: Manner) -> Text? {
  if hint == nothing_to_find { return none }
  if hint.split('"').get(1) is some(quoted) { return quoted }
  for lead_in in ["Have a good ", " if you ", "You could "] {
    if hint.cut_text(lead_in) is (_, some(advice)) {
      return match manner {
        :whole => advice
        :brief => advice.cut(',').0
        :with_it => with_it_for_the_thing(advice)
      }
    }
  }

  panic("a hint doesn't say what to do")
}

fn with_it_for_the_thing(advice: Str) -> Text {
  if advice.starts_with("put it ") { return advice }
  if advice.starts_with("climb on ") { return "climb on it" }
  "look at it{advice[advice.find_or_end(',')..]}"
}
