// What the walker does when nobody is playing. It only has the same tug as a player.
import math { tau }
import shading { smoothstep }
import ../flat/cell { Cell }
import ./crossing { Crossing }
import ./leg { Tug }
import ./press
import ./stride

pub fn tug(crossing: Crossing) -> Tug {
  claim never panics

  seconds = crossing.seconds_in_phase()
  match crossing.phase {
    :stuck if seconds > 0.5 => work_loose(crossing, seconds - 0.5)
    :swinging(_) if seconds < 0.8 => Tug { is_holding: true, lean: firmest_lean(crossing) }
    :hanging(_) => Tug { is_holding: true, lean: firmest_lean(crossing) }
    else => Tug {}
  }
}

// It tries a plain pull first, and a little too hard. If that gets nowhere, it rocks.
fn work_loose(crossing: Crossing, seconds: F32) -> Tug {
  pose = crossing.held.pose
  is_sandy = sandiness(press.soil_near(crossing.ground, pose.at.x, pose.at.y)) > 80
  patience: F32 = if is_sandy { 5.0 } else { 2.0 }
  impatience = smoothstep(0.9, 1.2, seconds) * smoothstep(2.0, 1.7, seconds) * 12.0
  pull = smoothstep(0.0, 0.8, seconds) * F32(crossing.held.foot.grip - 8) + impatience
  lean = if seconds < patience { 0.0 } else { ((seconds - patience) * tau * 1.1).sin() }
  Tug { is_holding: true, pull: pull.to_int_clamped(0, 100), lean }
}

fn firmest_lean(crossing: Crossing) -> F32 {
  leans: List<F32> = [0.4, 1.0, -0.3]
  best = leans.min_by(lean => {
    x = stride.landing(crossing.other.pose, lean)
    -sandiness(press.soil_near(crossing.ground, x, crossing.other.pose.at.y)) / 30
  })

  best else panic("there are always leans to choose from")
}

fn sandiness(soil: Cell) -> Int { soil.blend(sand: 100, ooze: 0, clay: 0) }
