// What "it" can stand for: the last thing and the last place of this visit.
import ./names { Target, owner_of }
import ./room { Spot, Thing }

pub type Recent {
  pub readonly thing: Thing? = none,
  pub readonly spot: Spot? = none,
  pub readonly latest: Target? = none,
}
  // Whichever came later is one of the two.
  claim match @latest {
    some(:thing(thing)) => @thing == thing
    some(:spot(spot)) => @spot == spot
    some(:detail(_)) => false
    none => @thing is none and @spot is none
  }

pub fn Recent.new() -> Recent { Recent {} }

// A detail counts as its owner, and one of the room's leaves "it" alone.
pub fn Recent.note(edit self, target: Target) {
  noted: Target? = if target is :detail(detail) { owner_of(detail) } else { target }
  match noted {
    some(:thing(thing)) => @thing = thing
    some(:spot(spot)) => @spot = spot
    else => return
  }

  @latest = noted
}

// The part that "it" plays in a line. What's `handled` is moved, read, used or asked after, and a
// `destination` is where a thing is to go, or what it's used on.
pub type Role = handled | destination | other

// `previous` is the word before "it".
pub fn Recent.meaning(self, role: Role, previous: Str) -> Target? {
  if role == :handled or previous == "with" { return :thing(try @thing) }
  target: Target = if role == :destination { :spot(try @spot) } else { try @latest }
  match (previous, target) {
    // A gap is named by what hides it, so these two lead back to the same gap.
    ("under", :spot(:under_bed)) => :spot(:bed)
    ("behind", :spot(:behind_wardrobe)) => :spot(:wardrobe)
    else => target
  }
}
