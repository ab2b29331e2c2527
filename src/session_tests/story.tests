// Rules 6 and 7: clues, conclusions, and the hints that lead to the ending.

test "the whole story" {
  var session = Session.new()
  expect session.after("{three}; {eight}; think").contains("So Dad made it up.")
  expect session.after("{fifteen}; think").contains("He has another family")
  expect session.after("{forty_four}; think").contains("He couldn't read.")
  expect session.after("look under board") == covered
  ending = session.after(finale)
  expect ending.contains("* The end *") and not ending.contains("wooden fox")
  expect not session.has_quit and session.after("hint") == nothing_to_find
}

test "the story doesn't end while any one clue is unread" {
  moves = whole_story()
  for skipped, move in moves {
    // Reading the exercise book at forty-four makes up for not reading it at fifteen.
    is_read_again = moves[skipped + 1..].has(move)
    if move.contains("read ") and not is_read_again {
      rest = moves[..skipped].join(";") + ";" + moves[skipped + 1..].join(";")
      expect not after(rest).contains("* The end *")
    }
  }
}

test "the fox can be passed from hand to hand, all the way" {
  relay = "{three}; climb; hide fox in cave; {eight}; put fox in box"
  expect after("{relay}; {fifteen}; {forty_four}; {finale}").contains("The wooden fox has come")
}

test "a conclusion waits until I think" {
  var session = Session.new()
  expect session.after("{three}; be 8; read blue book").ends_with("You should stop and think.")
  expect session.after("look; hint; ask").contains("Can we have Fox tonight?")
  expect not session.game.mind.knows_at(:adult, :made_up)
}

test "the last page isn't the end until I understand it" {
  shortcut = "{riddle_read}; {finale}"
  expect after(shortcut).contains("You can't yet see all that he meant by it.")
}

test "the family never explains, but what I ask depends on what I know" {
  expect after("be 8; ask Dad about Fox").contains("Can we have Fox tonight?")
  expect after("{three}; {eight}; think; ask").contains("who wrote Fox?")
}

test "a hint is worded for the age that asks" {
  expect after("stuck") == "Have a good look at the Fox book, on the big bed."
  expect after("read book; hint") == "The Fox book is on the big bed. You could put it in the cave."
  expect after("be 44; climb; read book; hint")
    == "There is something to do when you are 3. Say \"be 3\"."
}

test "typing what the hints say leads from the start to the printed ending" {
  manner = each(Manner.all)
  var session = Session.new(), answer = ""
  for _ in 0..100 {
    answer = session.after(suggestion(session.after("hint"), manner) else break)
  }

  expect answer.contains("* The end *")
}

// Asks for a hint and types what it says. Returns false if there's nothing more to find.
fn Session.obey_hint(edit self, manner: Manner) -> Bool {
  hint = @after("hint")
  expect not hint.contains("~")
  line = suggestion(hint, manner) else return false
  before = copy @game
  _ = @after(line)
  expect @game != before
  true
}

fn Session.finish_by_hints(edit self, manner: Manner) {
  for _ in 0..100 {
    if not @obey_hint(manner) { break }
  }

  expect @game.mind.knows_at(:adult, :farewell)
}

test "no one typed move keeps the printed hints from leading to the end" {
  set_time_limit(120s)
  var story = Session.new()
  while story.obey_hint(:brief) {
    for age in Age.all {
      var start = copy story
      _ = start.after("be {age.years}; climb")
      for thing in Thing.all.map(thing => plainest_name(:thing(thing))) {
        moves = Spot.all.map(spot => "put {thing} in {plainest_name(:spot(spot))}")
        for line in moves + ["take {thing}"] {
          var spoiled = copy start
          _ = spoiled.answer(line)
          if spoiled.game != start.game { spoiled.finish_by_hints(:whole) }
        }
      }
    }
  }
}

// Random lines alone seldom get far, so hints are followed between them.
test "whatever I've typed, the printed hints lead to the end" (
  rounds: List<(u8, List<Typed>)>,
  manner: Manner,
) {
  var session = Session.new()
  for (hints, lines) in rounds {
    for _ in 0..Int(hints) % 12 { _ = session.obey_hint(manner) }
    for typed in lines { _ = session.answer(typed.line()) }
  }

  session.finish_by_hints(manner)
}
