// How a free boot swings forward, and treads into the mud.
import shading { mix, vec2 }
import ../flat/grid
import ../flat/ground { Ground }
import ../flat/terrain
import ./boot { Pose }
import ./leg { Leg }
import ./press

// How far in front of the other boot one can land.
pub const shortest: F32 = 20.0
pub const longest: F32 = 30.0

pub fn is_ashore(pose: Pose) -> Bool { pose.at.x >= terrain.far_bank + 8.0 }

// The x that a boot will land at. Leaning forward lengthens the stride.
pub fn landing(other: Pose, lean: F32) -> F32 {
  length = if is_ashore(other) { 12.0 } else { mix(shortest, longest, lean * 0.5 + 0.5) }
  (other.at.x + length).round()
}

// Returns true once the boot is over `x`, and ready to come down.
pub fn swing(edit leg: Leg, edit ground: Ground, x: F32, other: Pose) -> Bool {
  at = leg.pose.at
  carried_y = highest_mound(ground, at.x, x) - 4.0
  rise = ((at.y - carried_y) * 0.2).clamp(-0.5, 0.5)
  is_clear = at.y < carried_y + 2.0
  advance = if is_clear { ((x - at.x) * 0.13).clamp(-1.4, 1.4) } else { 0.0 }

  // The toe trails as the boot comes forward.
  tilt = mix(leg.pose.tilt, advance * 0.2, 0.2)
  _ = leg.move_to(edit ground, Pose { at: at + vec2(advance, -rise), tilt }, other)
  is_clear and (x - at.x).abs() < 0.7
}

// The y of the highest mud that a boot has yet to pass over. That leaves out any that's riding on
// the boot, or it would never stop climbing.
fn highest_mound(ground: Ground, from: F32, to: F32) -> F32 {
  var highest = press.surface_at(ground, to)
  for column in grid.column_at(from + boot.half_length + 3.0)..=grid.column_at(
    to + boot.half_length
  ) {
    highest = min(highest, press.surface_at(ground, F32(column)))
  }

  max(highest, 6.0)
}

// The y that a boot sinks to at some x. The bank is firm, so there it only treads down any mound.
pub fn bed(ground: Ground, x: F32) -> F32 {
  surface = press.surface_at(ground, x)
  if is_ashore(Pose { at: vec2(x, surface) }) { return max(surface, terrain.level - 3.5) + 0.6 }
  depth = press.soil_near(ground, x, surface + 6.0).blend(sand: 55, ooze: 98, clay: 88)
  min(surface, terrain.level + 1.0) + F32(depth) / 10.0
}

// Returns true once the boot has sunk to its bed.
pub fn tread(edit leg: Leg, edit ground: Ground, x: F32, other: Pose) -> Bool {
  drop = ((leg.bed - leg.pose.at.y) * 0.06).clamp(0.06, 0.7)
  at = vec2(x, min(leg.pose.at.y + drop, leg.bed))
  _ = leg.move_to(edit ground, Pose { at }, other)
  (leg.packed, leg.trapped_air, leg.pace) = (0, 0, 0.0)
  at.y == leg.bed
}
