// What "it" can stand for: the last thing and the last place of this visit.
import ./names { Target }
import ./room { Spot, Thing }

pub type Recent {
  pub readonly thing: Thing? = none,
  pub readonly place: Spot? = none,
  pub readonly latest: Target? = none,
}
  // Whichever came later is one of the two.
  claim match @latest {
    some(:thing(thing)) => @thing == thing
    some(:spot(spot)) => @place == spot
    none => @thing is none and @place is none
  }

pub fn Recent.new() -> Recent { Recent {} }

pub fn Recent.note(edit self, target: Target) {
  match target {
    :thing(thing) => @thing = thing
    :spot(spot) => @place = spot
  }

  @latest = target
}

// The part that "it" plays in a line. What's `handled` is moved, read or used, and a `destination`
// is where a thing is to go, or what it's used on.
pub type Role = handled | destination | other

// `previous` is the word before "it".
pub fn Recent.meaning(self, role: Role, previous: Str) -> Target? {
  if role == :handled or previous == "with" { return :thing(try @thing) }
  target: Target = if role == :destination { :spot(try @place) } else { try @latest }
  match (previous, target) {
    // A gap is named by what hides it, so these two lead back to the same gap.
    ("under", :spot(:under_bed)) => :spot(:bed)
    ("behind", :spot(:behind_wardrobe)) => :spot(:wardrobe)
    else => target
  }
}
