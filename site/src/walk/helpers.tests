// A crossing for tests to start from, and a boot that's out of the way.
import shading { vec2 }
import ../flat/helpers as flats
import ../flat/terrain { Soil }
import ./boot { Pose }
import ./crossing { Crossing }

// A level flat with the tide out, whose held boot has landed at 42.
pub fn stuck_in(soil: Soil) -> Crossing { Crossing.starting_on(flats.level(soil), 1) }

pub const far_away = Pose { at: vec2(300.0, -30.0) }
