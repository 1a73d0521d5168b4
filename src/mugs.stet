// The mugs: one on each plank, which walks along it as the door is struck.
import ./door { Door, Step, plank_count }

// The door's length, in the same units as a hop.
pub const door_length = 1024

// How far a mug is from its own end of the door, which is the one where it started.
pub type Inset = Int where 0 <= it <= door_length

const starting_inset = 192

pub type End = own_end | far_end
pub type Mug = standing(Inset) | spilled(End)

// Nothing stops a mug on its way along the plank, so it always takes the whole hop.
pub fn Mug.after_hop(self, hop: Int) -> Mug {
  claim if self is :spilled(_) { result == self }
  claim if self is :standing(inset) {
    match result {
      :standing(landed) => landed == inset - hop
      :spilled(:own_end) => inset - hop < 0
      :spilled(:far_end) => inset - hop > door_length
    }
  }

  :standing(inset) = self else return self
  if Inset.of(inset - hop) is some(landed) { return :standing(landed) }
  :spilled(if hop > 0 { :own_end } else { :far_end })
}

pub type Mugs { pub readonly by_plank: [Mug; plank_count] }

pub fn Mugs.new() -> Mugs { Mugs { by_plank: [:standing(starting_inset); plank_count] } }

pub fn Mugs.standing_count(self) -> Int { @by_plank.count(mug => mug is :standing(_)) }

pub fn Mugs.jolt(edit self, door: Door, step: Step) {
  // **Same step, same hop.** Nothing but the door and the step decides how far each mug goes.
  claim every plank in 0..plank_count {
    @by_plank[plank] == (old @by_plank)[plank].after_hop(door.hop(step, plank))
  }

  for plank in 0..plank_count {
    @by_plank[plank] = @by_plank[plank].after_hop(door.hop(step, plank))
  }
}
