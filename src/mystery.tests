import ./body { Age }

fn mind_with(age: Age, ideas: [Idea]) -> Mind {
  var mind = Mind.new()
  mind.become(age)
  for idea in ideas { mind.learn(idea) }
  mind
}

test "a conclusion needs every one of its clues" {
  deduction = each(Deduction.all)
  expect deduction.is_ready(mind_with(:adult, deduction.needs))
  for missing in deduction.needs {
    expect not deduction.is_ready(
      mind_with(:adult, deduction.needs.filter(idea => idea != missing))
    )
  }
}

test "a clue is a loose end until all that rests on it is known" {
  expect loose_ends(mind_with(:child, [:fox_story, :boat_book])) == [:fox_story, :boat_book]
  expect loose_ends(mind_with(:child, [:fox_story, :boat_book, :made_up])) == [:fox_story, :made_up]
}
