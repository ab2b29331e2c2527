import ./helpers { follow_hint, game_at }
import ./mind { Idea }
import ./names { spot_name, thing_name }
import ./vocabulary { knows_every_word }

fn parse_at(age: Age, line: Str) -> Command {
  game = game_at(age)
  var recent = Recent()
  recent.note(:thing(:fox))
  parse(line, Context { game, recent })
}

test "there are several ways to say most things" {
  expect parse_at(:toddler, "") == :look
  expect parse_at(:toddler, "  Pick up the Fox book!") == :pick_up(:blue_book)
  expect parse_at(:toddler, "take fish from crack") == :pick_up(:key)
  expect parse_at(:toddler, "hide the fish in the cave") == :put(:key, :under_bed)
  expect parse_at(:toddler, "put it down") == :drop(:fox)
  expect parse_at(:toddler, "hide under the bed") == :enter(:spot(:under_bed))
  expect parse_at(:toddler, "get on step") == :climb(:thing(:stool))
  expect parse_at(:child, "post the note") == :put(:note, :post_box)
  expect parse_at(:child, "put note on top of the wardrobe") == :put(:note, :wardrobe)
  expect parse_at(:child, "look behind wardrobe") == :examine(:spot(:behind_wardrobe))
  expect parse_at(:child, "look out of the window") == :examine(:spot(:windowsill))
  expect parse_at(:child, "look at me") == :examine(:spot(:door_frame))
  expect parse_at(:toddler, "play with Little Fox") == :examine(:thing(:fox))
  expect parse_at(:adult, "move trunk") == :shift(:trunk)
  expect parse_at(:adult, "look under the trunk") == :examine(:spot(:corner))
}

test "I can say what I open the box with, if I can get it" {
  expect parse_at(:child, "unlock box with key") fails :no_such_thing

  var game = Game.new()
  game.put(:key, :under_bed)
  game.visit(:child)
  expect parse("unlock box with key", Context { game }) == :open(:spot(:post_box))
}

test "moving among the visits" {
  expect parse_at(:toddler, "bigger") == :visit(:child)
  expect parse_at(:adult, "younger") == :visit(:teenager)
  expect parse_at(:adult, "be 8") == :visit(:child)
  expect parse_at(:adult, "older") fails :no_such_age
  expect parse_at(:adult, "be 9") fails :no_such_age
}

test "old words still work, and words that are yet to come don't" {
  expect parse_at(:adult, "look in cave") == :examine(:spot(:under_bed))
  expect parse_at(:toddler, "take key") fails :unlearned_word
  expect parse_at(:toddler, "look at wardrobe") fails :unlearned_word
}

test "what hasn't been noticed can't be named" {
  expect parse_at(:adult, "look at board") fails :no_such_thing
  expect parse_at(:adult, "look at the shorter board") fails :no_such_thing
  expect parse_at(:toddler, "look at the real lock") fails :no_such_thing
  expect parse_at(:child, "put stool in postcard") fails :no_such_thing
}

test "a shared noun means the one at hand" {
  expect parse_at(:toddler, "read book") == :examine(:thing(:blue_book))
  expect parse_at(:child, "read book") fails :no_such_thing
  question = Question { before: ["look"], choices: [:spot(:windowsill), :spot(:shelf)], after: [] }
  expect parse_at(:toddler, "look at place") fails Question(asked) and asked == question
}

test "I can say where the thing is that I'm looking at, if it's there" {
  expect parse_at(:toddler, "look at the Fox book, on the big bed.") == :examine(:thing(:blue_book))
  expect parse_at(:toddler, "look at fish behind giant") == :examine(:thing(:key))
  expect parse_at(:toddler, "look at the Fox book on the rug") fails :not_there(:rug)
  expect parse_at(:toddler, "look at the bed in the corner") fails :not_there(:corner)
  expect parse_at(:toddler, "look in the xyzzy") fails :no_such_thing
}

test "half a command is asked about" {
  expect parse_at(:toddler, "take") fails :missing_thing
  expect parse_at(:toddler, "hide book") fails :missing_destination
  expect parse_at(:toddler, "take bed") fails :cannot_move(:bed)
  expect parse_at(:toddler, "put book on step") fails :thing_is_no_spot(:stool)
  expect parse_at(:toddler, "look under table") fails :no_hiding_spot
  expect parse_at(:toddler, "xyzzy") fails :unknown_verb
}

// A game at some age, in which an idea has been found, along with all that it takes to find it.
fn game_knowing(age: Age, idea: Idea) -> Game {
  var game = Game.new()
  while not game.mind.knows_at(age, idea) and follow_hint(edit game) {}
  game.visit(age)
  game
}

// All that a name fits, including any thing that's hidden or absent, and so would be refused.
fn Context.fitted_by(self, name: Str) -> List<Target> {
  line = plain_line(name)
  @matching(name_words(telling_words(line)), none)
}

// Checks what a line with this name means, or that it's refused if the target is hidden or absent.
fn Context.expect_meaning(self, line: Str, name: Str, target: Target, command: Command) {
  if @is_missing(target) {
    expect parse(line, self) fails :no_such_thing
    expect @fitted_by(name) == [target] and knows_every_word(@game.age(), name)
  } else {
    expect parse(line, self) == command
  }
}

test "every name that the narrator uses can be typed back" {
  for target in Target.things_and_spots() {
    for (idea, name) in target.names() {
      game = game_knowing(idea.earliest, idea)
      Context { game }.expect_meaning("look at {name}", name, target, :examine(target))
    }
  }
}

// The names that give a clue away, each at an age when the thing itself can be found.
const telling_names: List<(Text, Age, Idea, Thing)> = [
  ("boat book", :toddler, :boat_book, :blue_book),
  ("boat book", :child, :boat_book, :blue_book),
  ("manual", :teenager, :boat_book, :blue_book),
  ("boatyard letter", :child, :refused_job, :letter),
  ("boatyard letter", :teenager, :refused_job, :letter),
  ("Margaret's note", :child, :tuesdays, :note),
  ("Margaret's note", :teenager, :tuesdays, :note),
  ("teacher's note", :teenager, :lessons, :note),
  ("teacher's note", :adult, :lessons, :note),
  ("dad's book", :teenager, :truth, :copybook),
  ("Dad's exercise book", :adult, :truth, :copybook),
  ("last page", :adult, :story_ending, :last_page),
]

test "a name that gives a clue away means nothing until it's earned" {
  for (name, age, _, _) in telling_names {
    game = game_knowing(age, :play)
    expect Context { game }.fitted_by(name) == []
    for line in ["look at {name}", "take {name}", "put {name} on rug", "put it in {name}"] {
      expect parse_at(age, line) fails :no_such_thing
    }
  }
}

test "such a name works once it's earned, and still not for a younger self" {
  for (name, age, idea, thing) in telling_names {
    var game = game_knowing(:adult, idea)
    Context { game }.expect_meaning("take {name}", name, :thing(thing), :pick_up(thing))
    game.visit(age)
    if age.is_before(idea.earliest) {
      expect parse("take {name}", Context { game }) fails :no_such_thing
      expect Context { game }.fitted_by(name) == []
    }
  }
}

// If a name is added to this list, make sure that it gives nothing away.
test "only plain descriptions can be typed before the narrator uses them" {
  var early = List<Text>()
  for target in Target.things_and_spots() {
    for (idea, name) in target.names() {
      for age in Age.all {
        game = game_at(age)
        if game.mind.knows(idea) or (target is :thing(thing) and age.is_before(thing.arrives)) {
          continue
        }

        if knows_every_word(age, name) and Context { game }.fitted_by(name) == [target] {
          early.push("{age.years}: {name}")
        }
      }
    }
  }

  expect early == [
    "8: the trunk",
    "3: the blue book",
    "8: the school reader",
    "8: the note",
    "3: the bed",
    "8: the space under the bed",
    "8: the toy post box",
  ]
}

test "a move means the same however it's worded" {
  game = game_knowing(:adult, :loose_board)
  context = Context { game }
  verb =
    each("put", "put down", "put back", "place", "hide", "drop", "leave", "move", "push", "pull")
  link = each("in", "into", "in to", "on", "onto", "on to", "on top of", "down on", "to", "back to")
  for thing in Thing.all {
    for spot in Spot.all {
      name = thing_name(game.mind, thing)
      line = "{verb} {name} {link} {spot_name(game.mind, spot)}"
      context.expect_meaning(line, name, :thing(thing), :put(thing, spot))
    }
  }
}

test "taking a thing means the same however it's worded" {
  verb = each(
    "take",
    "take out",
    "take down",
    "pick up",
    "pick out",
    "get",
    "get out",
    "get down",
    "grab",
    "lift up",
  )
  tail = each("", "up", "out", "from the crack", "out of the crack", "in the crack", "behind giant")
  expect parse_at(:toddler, "{verb} the shiny fish {tail}") == :pick_up(:key)
}

test "going to a spot is looking at it" {
  expect parse_at(:child, "go to the desk") == :enter(:spot(:desk))
}

test "\"down\" doesn't take over a line that's about something else" {
  expect parse_at(:toddler, "get down the fox") == :pick_up(:fox)
  expect parse_at(:toddler, "post the paper down") == :put(:letter, :post_box)
  for line in ["get down", "get down the step", "get down off it", "get out the cave"] {
    expect parse_at(:toddler, line) == :get_down
  }
}

test "forty-four doesn't need its hyphen" {
  expect parse_at(:toddler, "be forty four") == :visit(:adult)
  expect parse_at(:teenager, "forty four") == :visit(:adult)
  expect parse_at(:toddler, "be forty") fails :no_such_age
}
