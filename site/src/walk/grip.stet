// How a boot holds on to the foot in it.

// A force along the leg, in hundredths of the hardest that anyone can pull.
pub type Force = Int where 0 <= it <= 100

// How far the heel has to slide for the foot to come out.
pub const way_out = 100

pub type Slide = Int where 0 <= it <= way_out

const clean_grip = 72
const muddiest_grip = 48

pub type Foot { pub readonly grip: Force = clean_grip, pub readonly slide: Slide = 0 }
  claim muddiest_grip <= @grip <= clean_grip

pub fn Foot.new() -> Foot { Foot {} }

pub fn Foot.is_out(self) -> Bool { @slide == way_out }

// The heel slides out while the pull exceeds the grip, and back in once it doesn't. That takes
// about a second, which is the player's warning.
pub fn Foot.strain(edit self, pull: Force) {
  claim if pull > @grip { @slide > old @slide or @is_out() }
  claim if pull <= @grip { @slide <= old @slide and not @is_out() }
  claim @grip == old @grip

  change = if pull > @grip { 1 + (pull - @grip) / 12 } else { -2 }
  @slide = (@slide + change).clamp(0, way_out)
}

// A sock that has been out is wet, so the boot holds it less well.
pub fn Foot.put_back(edit self) {
  @slide = 0
  @grip = max(@grip - 8, muddiest_grip)
}
