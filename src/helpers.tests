import ./body { Age }
import ./game { Game }
import ./hints { next_step }
import ./mind { Phrase }
import ./vocabulary { knows_word, plain_form }

// Lists the words that would be too hard at the youngest age when their phrase could be chosen.
pub fn early_words(phrases: [Phrase]) -> List<Text> {
  var early = List<Text>()
  for (idea, text) in phrases {
    for word in text.words() {
      if not knows_word(idea.earliest, word) {
        early.push_unique("{idea.earliest}:{plain_form(word)}")
      }
    }
  }

  early
}

// The same, for a text that's told at one age. Indented lines are left out, since they quote what's
// written on things.
pub fn unknown_words(age: Age, text: Str) -> List<Text> {
  narration = text.lines().filter(line => not line.starts_with(" ")).join(" ")
  narration.words()
    .filter(word => not knows_word(age, word))
    .map(word => "{age}:{plain_form(word)}")
}

pub fn game_at(age: Age) -> Game {
  var game = Game.new()
  game.visit(age)
  game
}

// Takes the hint, and fails if the game refuses it. Returns false if there's no hint left.
pub fn follow_hint(edit game: Game) -> Bool {
  step = next_step(game) else return false
  if step.age != game.age() {
    game.visit(step.age)
    return true
  }

  match step.task {
    :study(thing) => game.study(thing)
    :put(thing, spot) => game.put(thing, spot)
    :climb => game.climb_stool()
    :think => _ = game.think()
  }

  true
}
