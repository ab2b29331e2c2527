// What can be read, and what it teaches.
import ./mind { Idea, Mind }
import ./room { Thing }
import ./rules { holds_clue }
import ./script
import ./speech { squiggles }
import ./vocabulary { knows_every_word }

// The text of each is in story/writings.txt.
pub table Writing | on: Thing  | teaches: Idea? {
  boat_title      | :blue_book | :boat_book
  boat_chapter    | :blue_book | none
  job_offer       | :letter    | :refused_job
  primer          | :reader    | :pencil_dots
  award           | :gold_star | none
  invitation      | :note      | :tuesdays
  exercises       | :copybook  | :practice
  form            | :copybook  | :assessment
  riddle          | :postcard  | :riddle
  last_page       | :last_page | :story_ending
}

pub fn writings_on(thing: Thing) -> List<Writing> {
  Writing.all.filter(writing => writing.on == thing)
}

// A writing is understood by someone who can read its kind of script and knows all of its words.
pub fn Writing.is_understood(self, mind: Mind) -> Bool {
  (skill, text) = script.writing(@name)
  mind.knows(skill) and knows_every_word(mind.age, text)
}

// Single words that are too hard are left for Speech to turn into squiggles.
pub fn Writing.as_seen(self, mind: Mind) -> Text {
  (skill, text) = script.writing(@name)
  if mind.knows(skill) { text } else { squiggles(text) }
}

// The clues that this mind gets from a close look at a thing.
pub fn clues_in(mind: Mind, thing: Thing) -> List<Idea> {
  claim every clue in result { holds_clue(thing, clue) }

  // Only someone who can't read yet looks past the print, and thinks of the story that was told.
  if thing == :blue_book and not mind.knows(:print) { return [:fox_story] }
  writings_on(thing)
    .filter(writing => writing.is_understood(mind))
    .filter_map(writing => writing.teaches)
}

// Whether the thing has a clue that this mind can't read yet.
pub fn holds_more(mind: Mind, thing: Thing) -> Bool {
  writings_on(thing).any(writing => writing.teaches is not none and not writing.is_understood(mind))
}
