// How the clues fit together.
import ./mind { Idea, Mind }

// A conclusion comes after any that it needs.
pub table Deduction | gives: Idea  | needs: [Idea] {
  made_up           | :made_up     | [:fox_story, :boat_book]
  copying           | :copying     | [:pencil_dots, :practice]
  suspicion         | :suspicion   | [:tuesdays, :practice]
  lessons           | :lessons     | [:tuesdays, :assessment]
  truth             | :truth       | [:made_up, :refused_job, :copying, :lessons]
  loose_board       | :loose_board | [:fox_story, :riddle]
  farewell          | :farewell    | [:truth, :story_ending]
}

pub fn Deduction.is_ready(self, mind: Mind) -> Bool {
  not mind.knows(@gives)
    and not mind.age.is_before(@gives.earliest)
    and @needs.all(idea => mind.knows(idea))
}

pub fn can_deduce(mind: Mind) -> Bool { Deduction.all.any(deduction => deduction.is_ready(mind)) }

// The ideas that have been found, and haven't yet been explained by another.
pub fn loose_ends(mind: Mind) -> List<Idea> {
  Idea.all.filter(
    idea => not idea.comes_with_age and mind.knows(idea) and not is_settled(mind, idea)
  )
}

fn is_settled(mind: Mind, idea: Idea) -> Bool {
  match idea {
    :suspicion => mind.knows(:lessons)
    :loose_board => mind.knows(:story_ending)
    else => Deduction.all.all(later => not later.needs.has(idea) or mind.knows(later.gives))
  }
}
