// What the character understands at each age.
import ./body { Age }

// Nobody grasps an idea before its `earliest` age. One that `comes_with_age` is simply known from
// then on, and the others have to be found.
pub table Idea | earliest: Age | comes_with_age: Bool = false {
  // Ways of seeing the world, and skills
  play         | :toddler      | true
  school       | :child        | true
  print        | :child        | true
  keys         | :child        | true
  measuring    | :child        | true
  doubt        | :teenager     | true
  handwriting  | :teenager     | true
  hindsight    | :adult        | true

  // Clues
  fox_story    | :toddler
  boat_book    | :child
  pencil_dots  | :child
  refused_job  | :teenager
  tuesdays     | :teenager
  practice     | :teenager
  assessment   | :adult
  riddle       | :adult
  story_ending | :adult

  // Conclusions
  made_up      | :child
  copying      | :teenager
  suspicion    | :teenager
  lessons      | :adult
  truth        | :adult
  loose_board  | :adult
  farewell     | :adult
}

// `found` has the youngest age at which each idea was found.
pub type Mind { pub readonly age: Age, found: [Age?; Idea.all.size] }

pub fn Mind.new() -> Mind { Mind { age: :toddler, found: [none; Idea.all.size] } }

pub fn Mind.knows_at(self, age: Age, idea: Idea) -> Bool {
  claim if result { idea.earliest.years <= age.years }

  if age.is_before(idea.earliest) { return false }
  idea.comes_with_age or (@found[Int(idea)] is some(since) and not age.is_before(since))
}

pub fn Mind.knows(self, idea: Idea) -> Bool { @knows_at(@age, idea) }

pub fn Mind.become(edit self, age: Age) { @age = age }

pub fn Mind.learn(edit self, idea: Idea) {
  claim @age == old @age

  // It's known from this age on, if it can be grasped yet. Nothing else changes.
  claim every age: Age, other: Idea {
    @knows_at(age, other)
      == ((old self).knows_at(age, other)
        or (other == idea and not age.is_before(@age) and not @age.is_before(idea.earliest)))
  }

  if not @knows(idea) and not @age.is_before(idea.earliest) { @found[Int(idea)] = @age }
}

// One way to put something, and the idea that it depends on.
pub type Phrase = (Idea, Text)

// Picks the first phrase that's understood, so a list goes from the most knowing to the least.
pub fn Mind.choose(self, phrases: [Phrase]) -> Str {
  claim any phrase in phrases { phrase.1 == result and @knows(phrase.0) }

  chosen = phrases.first_where(phrase => @knows(phrase.0)) else panic("no phrase suits this age")
  chosen.1
}
