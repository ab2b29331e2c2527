// A command that's waiting for an answer to "Which one?".
import ./mind { Mind }
import ./names { Target }
import ./vocabulary { knows_word }

// The word in doubt came between `before` and `after`.
pub data Question { before: List<Text>, choices: List<Target>, after: List<Text> }

// The choices that a reply has only words for. If there are none, it's no answer.
pub fn Question.choices_fitting(self, mind: Mind, reply: [Text]) -> List<Target> {
  // A reply only picks among the choices offered, and only by words that are both known and earned.
  claim every choice in result {
    @choices.has(choice) and every word in reply {
      word == "one"
        or (knows_word(mind.age, word)
          and (choice.nouns(mind).has(word) or choice.describing_words(mind).has(word)))
    }
  }

  if reply.all(word => word == "one") { return [] }
  @choices.filter(choice => reply.all(word => word == "one" or is_word_for(mind, choice, word)))
}

fn is_word_for(mind: Mind, target: Target, word: Str) -> Bool {
  knows_word(mind.age, word)
    and (target.nouns(mind).has(word) or target.describing_words(mind).has(word))
}
