// How the walker is standing. It's only for the picture, and eases after what the legs are doing.
import shading { Vec2, mix, sin, vec2 }
import ../walk/boot { Pose }
import ../walk/crossing { Crossing }
import ../walk/grip
import ../walk/leg { Tug }

// `bend` leans the body forward, in radians. `foot_lift` is how far the held foot has come up its
// boot. The last three run from 0.0 to 1.0.
pub data Posture {
  hip: Vec2,
  bend: F32 = 0.0,
  foot_lift: F32 = 0.0,
  effort: F32 = 0.0,
  alarm: F32 = 0.0,
  joy: F32 = 0.0,
}

pub fn cuff(pose: Pose) -> Vec2 { pose.to_world(vec2(boot.shaft_middle, -boot.height)) }

pub fn Posture.of(crossing: Crossing, tug: Tug) -> Posture {
  seconds = crossing.seconds_in_phase()
  (held, other) = (cuff(crossing.held.pose), cuff(crossing.other.pose))
  effort = F32(crossing.hold.tension) / 100.0
  slide = F32(crossing.held.foot.slide) / F32(grip.way_out)

  // The more of the walker's weight is on the other leg, the taller they stand on it.
  weight = match crossing.phase {
    :stuck => 0.5 + effort * 0.2
    :treading(_) | :across => 0.5
    else => 0.72
  }

  sway = if crossing.phase == :stuck { tug.lean } else { 0.0 }
  wobble = if crossing.phase == :slipped { sin(seconds * 7.0) } else { 0.0 }
  bounce = if crossing.phase == :across { sin(seconds * 5.0).abs() * 2.0 } else { 0.0 }
  y = mix(other.y, min(held.y, other.y), 0.2) - 6.0 - weight * 9.0 - bounce
  Posture {
    hip: vec2(mix(held.x, other.x, weight) + sway * 3.0 + wobble * 1.5, y),
    bend: effort * 0.34 + sway * 0.2 + wobble * 0.25,
    foot_lift: if crossing.is_foot_out() { boot.height + 3.0 } else { slide * 8.0 },
    effort,
    alarm: if crossing.is_foot_out() { 1.0 } else { min(slide * 3.0, 1.0) },
    joy: if crossing.phase is :swinging(_) | :treading(_) | :hanging(_) | :across {
      1.0
    } else {
      0.0
    },
  }
}

pub fn Posture.follow(edit self, crossing: Crossing, tug: Tug) {
  goal = Posture.of(crossing, tug)
  @hip = @hip.mix(goal.hip, 0.12)
  @bend = mix(@bend, goal.bend, 0.1)
  @foot_lift = mix(@foot_lift, goal.foot_lift, 0.2)
  @effort = mix(@effort, goal.effort, 0.15)
  @alarm = mix(@alarm, goal.alarm, 0.2)
  @joy = mix(@joy, goal.joy, 0.1)
}

// A point on the body, given by its offset from the hip when the walker stands straight.
pub fn Posture.place(self, x: F32, y: F32) -> Vec2 {
  @hip + vec2(x, y).rotate(shading.direction(@bend))
}
