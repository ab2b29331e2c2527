test "a clue is known at later ages, and not at earlier ones" {
  var mind = Mind.new()
  mind.become(:teenager)
  mind.learn(:boat_book)
  expect Age.all.map(age => mind.knows_at(age, :boat_book)) == [false, false, true, true]
  mind.become(:child)
  mind.learn(:boat_book)
  expect Age.all.map(age => mind.knows_at(age, :boat_book)) == [false, true, true, true]
}

test "an idea that's met too young leaves no trace" {
  var mind = Mind.new()
  mind.learn(:boat_book)
  expect Age.all.all(age => not mind.knows_at(age, :boat_book))
}

test "the most knowing phrase that's understood is chosen" {
  phrases: List<Phrase> = [(:boat_book, "manual"), (:school, "blue book"), (:play, "Fox book")]
  var mind = Mind.new()
  expect mind.choose(phrases) == "Fox book"
  mind.become(:adult)
  expect mind.choose(phrases) == "blue book"
  mind.learn(:boat_book)
  expect mind.choose(phrases) == "manual"
}
