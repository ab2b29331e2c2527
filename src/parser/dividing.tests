import ../helpers { game_at }

// Divides the words of a move, for someone of fifteen, and marks each division with a bar.
fn divided(text: Str, needs_spot: Bool = false) -> Text? {
  game = game_at(:teenager)
  words = text.words().list()
  move = try Context { game }.divide_move(Span(words), needs_spot)
  both = "{move.thing.words.join(" ")} | {move.destination.words.join(" ")}"
  if move.whereabouts is some(last) { "{both} | {last.words.join(" ")}" } else { both }
}

test "a single spot is where the thing is to go, unless it follows \"from\"" {
  expect divided("book on bed") == "book | on bed"
  expect divided("book from under bed") is none
  expect divided("book") is none
}

test "of two spots, the first is where the thing is, unless \"from\" comes last" {
  expect divided("book on bed in cave") == "book on bed | in cave"
  expect divided("book from under bed to table") == "book from under bed | to table"
  expect divided("book to table from bed") == "book | to table | from bed"
}

test "a spot's name can have a link in it" {
  expect divided("book in crack behind giant") == "book | in crack behind giant"
  expect divided("note in box through slot") == "note | in box through slot"
  expect divided("book under bear on rug") == "book | under bear on rug"
  expect divided("key from keyhole in box") is none
  expect divided("key from keyhole in box", needs_spot: true) == "key from keyhole | in box"
}

test "a detail's name can have a link in it" {
  expect divided("sawdust in rug on desk") == "sawdust in rug | on desk"
  expect divided("stool on marks on wardrobe") == "stool | on marks on wardrobe"
  expect divided("stool in river from windowsill") == "stool | in river from windowsill"
}
