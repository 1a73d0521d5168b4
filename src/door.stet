// The door: its planks, how they're braced, and how far a step makes each plank's mug hop.

pub const plank_count = 6

// The planks lie side by side, and 0 is the one at the top of the screen.
pub type Plank = Int where 0 <= it < plank_count

pub table Foot | force: Int {
  heel         | 2
  toe          | 1
}

pub data Step { foot: Foot, plank: Plank }

// A batten is nailed flat, so it passes a jolt on. A rocker tips the other plank the opposite way.
pub type BraceKind = batten | rocker

pub data Brace { upper: Plank, lower: Plank, kind: BraceKind } where upper < lower

pub fn Brace.joins(self, a: Plank, b: Plank) -> Bool {
  claim result == ((@upper == a and @lower == b) or (@upper == b and @lower == a))

  @upper == min(a, b) and @lower == max(a, b)
}

// Every hop on a door is in proportion to its looseness.
pub type Looseness = Int where it >= 1

pub data Door { looseness: Looseness, braces: List<Brace> }

// How far a step makes the mug on `plank` hop toward its own end of the door. It's negative for a
// hop away from that end.
pub fn Door.hop(self, step: Step, plank: Plank) -> Int {
  // No plank is a safe place to stand while its mug is aboard.
  claim if plank == step.plank { result > 0 }

  // Any other plank is jolted if it's braced to the one that was struck, and only then.
  claim if plank != step.plank {
    (result != 0) == any brace in @braces {
      (brace.upper == plank and brace.lower == step.plank)
        or (brace.lower == plank and brace.upper == step.plank)
    }
  }

  // A heel drives the mug underfoot twice as far as a toe. A batten drives its mug out by half as
  // much, and a rocker draws it back by half as much.
  spec underfoot = @looseness * if step.foot is :heel { 8 } else { 4 }
  claim if plank == step.plank { result == underfoot }
  claim if plank != step.plank and result != 0 {
    any brace in @braces {
      brace.joins(step.plank, plank)
        and 2 * result == if brace.kind is :batten { underfoot } else { -underfoot }
    }
  }

  step.foot.force * @looseness * @share_of_jolt(step.plank, plank)
}

fn Door.share_of_jolt(self, struck: Plank, plank: Plank) -> Int {
  if plank == struck { return 4 }
  brace = @braces.first_where(each => each.joins(struck, plank)) else return 0
  match brace.kind {
    :batten => 2
    :rocker => -2
  }
}
