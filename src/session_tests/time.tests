// Rule 4: what one visit leaves for another, and what it never changes.

test "what a toddler hides, a child finds under another name" {
  expect after("hide fish in cave; bigger; look under bed")
    .ends_with("In your den under the bed: the fish key.")
}

test "what's left out is tidied away, and I'm told so" {
  expect after("hide book in cave; take paper; bigger")
    .ends_with("tidied away since then: the wooden fox and the typed letter.")
}

test "what I do later doesn't reach back" {
  expect after("be 44; move trunk; be 15; look").contains("In the corner: the trunk.")
  expect after("be 8; put stool on bed; be 15; look").contains("On the bed: the stool.")
}

test "going back to move one thing leaves the others as my older self left them" {
  expect after("hide fish in cave; be 8; open box; post note; be 3; post paper; be 15; look in box")
    .ends_with("In the toy post box: the typed letter and the note.")
}

test "a visit's opening is told once" {
  expect after("bigger").contains("It is raining")
  expect not after("bigger; smaller; bigger").contains("It is raining")
}

test "reading a thing can change its name" {
  expect after("hide book in cave; be 8; read book").contains("There isn't a fox in it anywhere.")
  expect after("hide book in cave; be 8; read book; take it") == "You take the boat book."
  expect after("hide book in cave; be 8; read book; be 3; take book") == "You take the Fox book."
}

test "knowing the truth at forty-four tells me nothing at fifteen" {
  before = after("{three}; {eight}; {fifteen}; think; think")
  expect before.contains("another family")
  expect after("{three}; {eight}; {fifteen}; think; {forty_four}; {finale}; be 15; think") == before
}
