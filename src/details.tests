// These check the details against the prose that mentions them.
import ./body { Age }
import ./mind { Mind }
import ./names { Target }
import ./reading { clues_in }
import ./script { close_look, remark, spot_view, thing_view, thought }
import ./vocabulary { plain_words }

// A mind at each age, and an adult's with each conclusion that changes a description.
fn minds() -> List<Mind> {
  var minds = List<Mind>(), mind = Mind.new()
  for age in Age.all {
    mind.become(age)
    minds.push(mind)
  }

  for idea in [Idea.loose_board, :lessons, :truth] {
    mind.learn(idea)
    minds.push(mind)
  }

  minds
}

// What the narrator says of an owner, without what's written on it.
fn description(mind: Mind, owner: Owner) -> Text {
  match owner {
    :room => "{remark(mind, :opening)} {remark(mind, :room)}"
    :spot(:keyhole) if not mind.knows(:keys) => ""
    :spot(:under_board) if not mind.knows(:loose_board) => ""
    :spot(spot) => spot_view(mind, spot)
    :thing(thing) if mind.age.is_before(thing.arrives) => ""
    :thing(thing) => {
      var reader = copy mind, text = thing_view(mind, thing)
      for clue in clues_in(mind, thing) {
        reader.learn(clue)
        text += " {thought(reader, clue)}"
      }

      text
    }
  }
}

// "Dusty" mentions the dust, and "stapled" the staples.
fn mentions(text: Str, detail: Detail) -> Bool {
  plain_words(text).any(word => detail.nouns.words().any(noun => {
    ["", "y", "d", "ed", "ing"].any(ending => word == "{noun}{ending}")
  }))
}

test "a detail answers from just when its owner's description first mentions it" {
  odd = Detail.all.filter(detail => {
    first = minds().find_where(mind => mentions(description(mind, detail.owner), detail))
    first != minds().find_where(mind => mind.knows(detail.since))
  })

  // The postcard is only "ruled", and close looks mention the tiny sun and the toast. Dad "marks"
  // the door frame before any marks are low or high. Mum and my body are always there.
  expect odd == [:ruled_lines, :tiny_sun, :low_marks, :high_marks, :mum, :toast, :body]
}

const determiners = ["a", "an", "the", "his", "her", "its", "your", "every", "each"]

// Whether the noun is sure to answer whenever this owner does.
fn answers_with(owner: Owner, mind: Mind, noun: Str) -> Bool {
  is_its_own = owner is :thing(thing) and Target.thing(thing).nouns(mind).has(noun)
  is_its_own
    or Spot.all.any(spot => Target.spot(spot).nouns(mind).has(noun))
    or Detail.all.any(detail => {
      mind.knows(detail.since)
        and (detail.owner == owner or detail.owner is not :thing(_) | :spot(:under_board))
        and detail.nouns.words().has(noun)
    })
}

// If a line is added to this list, make sure that it doesn't speak of something to see here.
test "a close look mentions no thing or detail that mightn't answer" {
  nouns = Set.of(
    (Target.things_and_spots() + Target.details()).flat_map(target => target.nouns(Mind.new()))
  )
  var unsure = List<Text>()
  for mind in minds() {
    for detail in Detail.all.filter(detail => mind.knows(detail.since)) {
      words = plain_words(close_look(mind, detail))
      for at, word in words {
        is_noun = at > 0 and determiners.has(words[at - 1]) and nouns.has(word)
        if is_noun and not answers_with(detail.owner, mind, word) {
          unsure.push_unique("{detail}: {words[at - 1]} {word}")
        }
      }
    }
  }

  expect unsure == ["book_pages: a reader", "dovetails: his handwriting", "first_word: the words"]
}

// Later close looks are mostly memories, which needn't answer. If a word is added to this list,
// make sure that it isn't something to see.
test "whatever a close look speaks of at three or eight has a noun" {
  nouns = Set.of(
    (Target.things_and_spots() + Target.details()).flat_map(target => target.nouns(Mind.new()))
  )
  var unnamed = Set<Text>()
  for mind in minds().filter(mind => mind.age.is_before(:teenager)) {
    for detail in Detail.all.filter(detail => mind.knows(detail.since)) {
      words = plain_words(close_look(mind, detail))
      for at, word in words {
        if at > 0 and determiners.has(words[at - 1]) and not nouns.has(word) { unnamed.add(word) }
      }
    }
  }

  expect unnamed.keys().sorted().join(" ")
    == "bit inside kind last left little long lot other part red rest room same start strong tiny"
}
