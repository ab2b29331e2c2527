fn history(timeline: Timeline, thing: Thing) -> List<Place> {
  Age.all.map(age => timeline.place(age, thing))
}

test "a thing comes at its own age, and is tidied away if it's left out" {
  expect history(Timeline.new(), :note) == [:elsewhere, :at(:rug), :elsewhere, :elsewhere]
}

test "a hidden thing stays until an older self moves it" {
  var timeline = Timeline.new()
  timeline.move(:toddler, :fox, :at(:under_bed))
  expect history(timeline, :fox).all(place => place == :at(:under_bed))
  timeline.move(:child, :fox, :held)
  expect history(timeline, :fox) == [:at(:under_bed), :held, :elsewhere, :elsewhere]
}

test "changing the past undoes what was done with that thing later" {
  var timeline = Timeline.new()
  timeline.move(:toddler, :key, :at(:under_bed))
  timeline.move(:child, :key, :at(:keyhole))
  timeline.move(:toddler, :key, :at(:rug))
  expect history(timeline, :key) == [:at(:rug), :elsewhere, :elsewhere, :elsewhere]
}

test "furniture stays in the room" {
  var timeline = Timeline.new()
  timeline.move(:child, :stool, :at(:bed))
  expect history(timeline, :stool) == [:at(:rug), :at(:bed), :at(:bed), :at(:bed)]
  timeline.move(:teenager, :stool, :held)
  expect history(timeline, :stool) == [:at(:rug), :at(:bed), :held, :at(:rug)]
}

test "the places list each thing exactly once" (moves: List<(Age, Thing, Place)>, age: Age) {
  var timeline = Timeline.new()
  for (when, thing, place) in moves { timeline.move(when, thing, place) }
  places = Spot.all.map(spot => Place.at(spot)) + [Place.held, Place.elsewhere]
  listed = places.flat_map(place => timeline.things_in(age, place))
  expect listed.sorted_by(thing => Int(thing)) == Thing.all
}
