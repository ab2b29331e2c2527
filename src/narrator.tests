import ./body { Age }
import ./helpers { game_at, unknown_words }

test "a glance shows only what's below the eyes" {
  var game = Game.new()
  expect describe_room(game).contains("On the rug: the step and the squiggle paper.")
  expect not describe_room(game).contains("Little Fox")
  game.visit(:child)
  game.put(:note, :windowsill)
  expect not describe_room(game).contains("note")
  game.climb_stool()
  expect describe_room(game).contains("On the windowsill: the loopy note.")
}

test "a glance doesn't show what's hidden, unless I'm in there with it" {
  var game = Game.new()
  game.put(:letter, :under_bed)
  expect not describe_room(game).contains("paper") and not describe_room(game).contains("fish")
  game.squeeze_into(:under_bed)
  expect describe_room(game).contains("In the cave: the squiggle paper.")
  expect not describe_room(game).contains("fish")
}

test "a gap drops out of the room when I outgrow it" {
  expect describe_room(game_at(:toddler)).contains("the crack")
  expect not describe_room(game_at(:child)).contains("gap")
  expect describe_room(game_at(:child)).contains("under the bed")
  expect not describe_room(game_at(:teenager)).contains("under the bed")
}

test "the same desk is measured against each body" {
  expect describe_spot(game_at(:toddler), :desk).contains("your chin")
  expect describe_spot(game_at(:child), :desk).contains("your tummy")
  expect describe_spot(game_at(:toddler), :bed).contains("your tummy")
  expect describe_spot(game_at(:adult), :bed).contains("your knees")
}

test "what's out of reach is glimpsed and not named" {
  text = describe_spot(game_at(:child), :behind_wardrobe)
  expect text.ends_with("There is something in there, a long way back.")
  expect not text.contains("key")
}

test "the room is described in known words at every age" {
  var unknown = Set<Text>()
  for age in Age.all {
    for on_stool in [false, true] {
      var game = game_at(age)
      if on_stool { game.climb_stool() }
      spots = Spot.all.filter(spot => game.notices(spot)).map(spot => describe_spot(game, spot))
      present = Thing.all.filter(thing => game.place(thing) != :elsewhere)
      things = present.map(thing => describe_thing(game, thing))
      for text in spots + things + [describe_room(game), describe_hands(game)] {
        unknown.extend(unknown_words(age, text))
      }
    }
  }

  expect unknown.keys() == []
}

test "the windowsill comes up to a grown chest" {
  age = each(Age.teenager, Age.adult)
  expect describe_spot(game_at(age), :windowsill).contains("It comes up to your chest.")
}

// How far up a standing body each part is, in hundredths of its height.
const body_parts: List<(Text, Int)> = [
  ("feet", 4),
  ("knees", 28),
  ("tummy", 52),
  ("chest", 72),
  ("chin", 87),
]

const hand_span: Cm = 20

test "a spot is within a hand's span of the part of me that it's said to come up to" {
  body = each(Age.all).body
  footing: Cm = each(0, Thing.stool.thickness)
  for spot in Spot.all {
    size = against_body(body, footing, spot) else continue
    (_, some(named)) = size.cut_text(" your ") else continue
    (_, share) = body_parts.first_where(part => named == "{part.0}.") else panic("no such part")
    expect (footing + share * body.height / 100 - spot.height).abs() <= hand_span
  }
}
