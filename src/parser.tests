fn parse_at(age: Age, line: Str) -> Command {
  var game = Game.new()
  game.visit(age)
  parse(line, Context { game, last: :fox })
}

test "there are several ways to say most things" {
  expect parse_at(:toddler, "") == :look
  expect parse_at(:toddler, "  Pick up the Fox book!") == :pick_up(:blue_book)
  expect parse_at(:toddler, "take fish from crack") == :pick_up(:key)
  expect parse_at(:toddler, "hide the fish in the cave") == :put(:key, :under_bed)
  expect parse_at(:toddler, "put it down") == :drop(:fox)
  expect parse_at(:toddler, "hide under the bed") == :enter(:spot(:under_bed))
  expect parse_at(:toddler, "get on step") == :climb(:thing(:stool))
  expect parse_at(:child, "post the note") == :put(:note, :post_box)
  expect parse_at(:child, "unlock box with key") == :open(:spot(:post_box))
  expect parse_at(:child, "put note on top of the wardrobe") == :put(:note, :wardrobe)
  expect parse_at(:child, "look behind wardrobe") == :examine(:spot(:behind_wardrobe))
  expect parse_at(:child, "look out of the window") == :examine(:spot(:windowsill))
  expect parse_at(:child, "look at me") == :examine(:spot(:door_frame))
  expect parse_at(:toddler, "play with Little Fox") == :examine(:thing(:fox))
  expect parse_at(:adult, "move trunk") == :shift(:trunk)
  expect parse_at(:adult, "look under the trunk") == :examine(:spot(:corner))
}

test "moving among the visits" {
  expect parse_at(:toddler, "bigger") == :visit(:child)
  expect parse_at(:adult, "younger") == :visit(:teenager)
  expect parse_at(:adult, "be 8") == :visit(:child)
  expect parse_at(:adult, "older") fails :no_such_age
  expect parse_at(:adult, "be 9") fails :no_such_age
}

test "old words still work, and words that are yet to come don't" {
  expect parse_at(:adult, "look in cave") == :examine(:spot(:under_bed))
  expect parse_at(:toddler, "take key") fails :unlearned_word
  expect parse_at(:toddler, "look at wardrobe") fails :unlearned_word
}

test "what hasn't been noticed can't be named" {
  expect parse_at(:adult, "look at board") fails :no_such_thing
  expect parse_at(:child, "put stool in postcard") fails :no_such_thing
}

test "a shared noun means the one at hand" {
  expect parse_at(:toddler, "read book") == :examine(:thing(:blue_book))
  expect parse_at(:child, "read book") fails :no_such_thing
  expect parse_at(:toddler, "look at place") fails :ambiguous([:spot(:windowsill), :spot(:shelf)])
}

test "half a command is asked about" {
  expect parse_at(:toddler, "take") fails :missing_thing
  expect parse_at(:toddler, "hide book") fails :missing_place
  expect parse_at(:toddler, "take bed") fails :cannot_move(:bed)
  expect parse_at(:toddler, "put book on step") fails :not_a_place(:stool)
  expect parse_at(:toddler, "look under table") fails :nothing_there
  expect parse_at(:toddler, "xyzzy") fails :unknown_verb
}

test "every name that the narrator uses can be typed back" {
  for target in Target.every().filter(target => target != :spot(:under_board)) {
    for (idea, name) in target.names() {
      expect parse_at(idea.earliest, "look at {name}") == :examine(target)
    }
  }
}
