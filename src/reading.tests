import ./body { Age }
import ./speech { Speech }
import ./vocabulary { knows_word, plain_words }

fn mind_at(age: Age) -> Mind {
  var mind = Mind.new()
  mind.become(age)
  mind
}

fn seen(writing: Writing, age: Age) -> Text {
  Speech(age, writing.as_seen(mind_at(age))).lines().join(" ")
}

test "the same letter at three ages" {
  expect seen(:job_offer, :toddler)
    .starts_with("~~~~ ~~ ~~~~~, ~~ ~~~~~~ ~~~~ ~~~ ~~~~ ~~~~~ ~~~~~~~~")
  expect seen(:job_offer, :child)
    .starts_with("Dear Mr Marsh, We ~~~~~~ that you have again ~~~~~~~~")
  expect seen(:job_offer, :teenager)
    .starts_with("Dear Mr Marsh, We regret that you have again declined")
}

test "joined-up writing is closed to a child, even where the words are easy" {
  expect not seen(:invitation, :child).bytes.any(byte => byte.is_letter())
}

test "a teenager can't make out the form" {
  expect seen(:form, :teenager)
    .starts_with("~~~~~~~~~ ~~~~~~~~~: ~~~~~~~~ ~~~~~~~~, ~~~~~~~~~~~. ~")
}

test "each written clue can be read from just the age when it can be grasped" {
  for writing in Writing.all {
    if writing.teaches is some(idea) {
      readers = Age.all.filter(age => writing.is_understood(mind_at(age)))
      grown_enough = readers.filter(age => not age.is_before(writing.on.arrives))
      expect grown_enough.first() == idea.earliest
    }
  }
}

test "only a toddler finds Fox in the blue book" {
  expect clues_in(mind_at(:toddler), :blue_book) == [:fox_story]
  expect clues_in(mind_at(:child), :blue_book) == [:boat_book]
}

table too_hard_at(age: Age) -> Str {
  :child    => "seams caulked oakum driven mallet regret declined position foreman paperwork slight reconsider"
  :teenager => "caulked oakum enrolment appraisal profound dyslexia undiagnosed conceals illiteracy improvising remedial phonics"
  else      => ""
}

// An age may gain any word but these.
test "of the writings that an age can read, just these words are squiggles" {
  age = each(Age.all)
  hard = Writing.all
    .filter(writing => not age.is_before(writing.on.arrives))
    .flat_map(writing => plain_words(writing.as_seen(mind_at(age))))
    .filter(word => not word.starts_with("~") and not knows_word(age, word))
  expect hard.join(" ") == too_hard_at(age)
}
