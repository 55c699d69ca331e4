// The tugs that tests give the leg, each for one tick.
import ../walk/crossing { Crossing }
import ../walk/grip { Force }
import ../walk/leg { Tug }

pub fn pulling(pull: Force) -> Tug { Tug { is_holding: true, pull } }

pub fn leaning(lean: F32, pull: Force = 0) -> Tug { Tug { is_holding: true, pull, lean } }

// Jumps from one side to the other every `side` ticks. `width` is the share of a full lean.
pub fn rocking(crossing: Crossing, pull: Force, side: Int = 6, width: F32 = 1.0) -> Tug {
  leaning(if crossing.tick / side % 2 == 0 { width } else { -width }, pull: pull)
}

// Goes smoothly from side to side and back, once in `period` ticks.
pub fn swaying(crossing: Crossing, pull: Force, period: F32) -> Tug {
  leaning((F32(crossing.tick) * 6.283 / period).sin(), pull: pull)
}

// Gives a stuck boot the tug `when_stuck`. It aims a free one by `lean` for `aim_ticks`, and then
// lets go.
pub fn walking(crossing: Crossing, when_stuck: Tug, lean: F32, aim_ticks: Int = 2) -> Tug {
  match crossing.phase {
    :stuck => when_stuck
    :swinging(_) if crossing.ticks_in_phase() < aim_ticks => leaning(lean)
    else => Tug {}
  }
}
