// One leg, and how its boot moves while it's stuck.
import shading { smoothstep }
import ../flat/cell { full }
import ../flat/ground { Ground }
import ./boot { Pose }
import ./grip { Foot, Force }
import ./press
import ./suction { Hold }

// What the player does to the leg. `lean` runs from -1.0, which is backward, to 1.0.
pub data Tug { is_holding: Bool = false, pull: Force = 0, lean: F32 = 0.0 }

// `landed_at` is the x that the middle of the sole came down at, which rocking may shift it from,
// and `bed` is the y that it sinks to. `packed` is the mud that this stroke of rocking has pushed
// ahead of it, and `trapped_air` is what was under the sole when it was last sealed. `pace` is
// how far the boot has turned in a tick, on average over about the last second.
pub data Leg {
  pose: Pose,
  landed_at: F32,
  bed: F32,
  foot: Foot = Foot(),
  packed: Packed = 0,
  trapped_air: Size = 0,
  pace: F32 = 0.0,
}

// This much packed mud stops a boot in any soil, so there's no need to count more.
const most_give = 26_000

pub type Packed = Int where 0 <= it <= most_give

const widest_tilt: F32 = 0.24

// In a tick, a boot can turn far enough to go from side to side in a twentieth of a second. It
// turns by nudges, so that packed mud stops a quick stroke where it would stop a slow one.
const longest_nudge: F32 = 0.016
const most_nudges = 10

// The share of `pace` that comes from the latest tick.
const pace_share: F32 = 0.02

// Each unit of suction stretches the hollow under the sole by this many units of room.
const stretch = full * 3 / 10

// A pull takes a moment to fade, so that it lasts from one arrow key to the next. But once the
// player has let go, it's no more than the boot can hold.
pub fn Leg.pull(self, tug: Tug) -> Force {
  claim if tug.is_holding or tug.pull <= @foot.grip { result == tug.pull }

  if tug.is_holding { tug.pull } else { min(tug.pull, @foot.grip) }
}

pub fn Leg.drag(self, ground: Ground) -> Force {
  // That's well below any grip, so a boot that has air under it can always be pulled.
  claim result <= 28

  (8.0 + press.depth(ground, @pose) * 1.2).to_int_clamped(0, 28)
}

pub fn Leg.move_to(edit self, edit ground: Ground, pose: Pose, other: Pose) -> Size {
  displaced = press.move_boot(edit ground, @pose, pose, other)
  @pose = pose
  displaced
}

// Mud packs in front of a leaning boot until it stops it. So leaning one way only opens a shallow
// crack, and each stroke from side to side takes it a little deeper.
pub fn Leg.rock(edit self, edit ground: Ground, lean: F32, other: Pose) {
  goal = (lean * @carry()).clamp(-1.0, 1.0) * widest_tilt
  @pace *= 1.0 - pace_share

  // It stops just short of the goal, so that coming back upright doesn't count as changing sides.
  turn = (goal - @pose.tilt) * 0.9
  if turn.abs() < 0.0002 { return }
  nudges = (turn.abs() / longest_nudge).ceil().to_int_clamped(1, most_nudges)
  nudge = (turn / F32(nudges)).clamp(-longest_nudge, longest_nudge)
  soil = press.soil_near(ground, @pose.at.x, @pose.at.y - 2.0)
  give = F32(soil.blend(sand: 12_000, ooze: most_give, clay: 19_000)) * lean.abs()
  for _ in 0..nudges {
    is_outward = nudge * @pose.tilt > 0.0
    if is_outward and F32(@packed) >= give { return }

    tilt = @pose.tilt + nudge
    if tilt * @pose.tilt <= 0.0 { @packed = 0 }
    displaced = @move_to(edit ground, Pose { ..@pose, tilt }, other)
    @packed = min(@packed + displaced, most_give)
    @pace += nudge.abs() * pace_share
  }
}

// Quick strokes carry a boot up to half as far again as the lean. They leave no time for water to
// gather under the sole and raise it, so they need a wider crack than easy ones do.
fn Leg.carry(self) -> F32 { 1.0 + 0.5 * smoothstep(0.011, 0.02, @pace) }

// A sealed boot rises until the hollow under it has stretched as far as the suction allows. After
// that it can only follow the water that seeps in, and it sinks back if it's let go.
pub fn Leg.lift(edit self, edit ground: Ground, hold: Hold, pull: Force, other: Pose) {
  empty = suction.hollow(ground, @pose.sole()).sum(at => ground.cells[at].air())
  @trapped_air = if hold.vent is none { min(@trapped_air, empty) } else { empty }

  spare_pull = F32(pull - @drag(ground))
  rise = if spare_pull <= 0.0 {
    if empty > 4 * full { max(@pose.at.y - @bed, -0.01) } else { 0.0 }
  } else if hold.vent is none {
    slack = @trapped_air + hold.suction * stretch - empty
    (F32(slack) / F32(full) / 60.0).clamp(0.0, 0.06)
  } else {
    min(spare_pull * 0.007, 0.4)
  }

  if rise.abs() < 0.001 { return }
  _ = @move_to(edit ground, Pose { ..@pose, at: @pose.at + @pose.up() * rise }, other)
}

// Whether the sole is about level with the mud beside it.
pub fn Leg.is_up(self, ground: Ground) -> Bool { press.depth(ground, @pose) < 0.5 }
