import ../flat/cell { Cell, full }
import ../flat/helpers { everything_fits, heave, top }
import ../flat/terrain { Soil }
import ../helpers/tugs { leaning, pulling, rocking, swaying, walking }
import ./autopilot
import ./grip { Force }
import ./helpers as walks { stuck_in }
import ./plain { aired, is_by_sole, is_under_sole }
import ./press

// Plays until the phase changes, or the time is up.
fn play_phase(edit crossing: Crossing, seconds: Int, tug: fn(Crossing) -> Tug) {
  since = crossing.since
  for _ in 0..seconds * 60 {
    crossing.advance(tug(crossing))
    if crossing.since != since { break }
  }

  expect everything_fits(crossing.ground)
}

fn has_deep_air(crossing: Crossing) -> Bool {
  crossing.hold.vent is not none and press.depth(crossing.ground, crossing.held.pose) > 2.0
}

// Plays a phase, and returns whether air reached the sole while it was still well below the
// surface.
fn lets_air_in(edit crossing: Crossing, seconds: Int, tug: fn(Crossing) -> Tug) -> Bool {
  var has_vented = false
  play_phase(edit crossing, seconds, now => {
    if has_deep_air(now) { has_vented = true }
    tug(now)
  })

  has_vented or has_deep_air(crossing)
}

test "a steady pull frees a boot from sand, as water fills the hollow" {
  var crossing = stuck_in(:sand)
  has_vented = lets_air_in(edit crossing, 5, _ => pulling(65))
  expect crossing.phase is :swinging(_) and not has_vented
  expect crossing.ground.at(42, 18).free_water() > 9000
}

test "a steady pull barely moves a boot in clay, and neither does leaning one way" {
  lean = each(F32(0.0), 1.0)
  var crossing = stuck_in(:clay)
  has_vented = lets_air_in(edit crossing, 10, _ => leaning(lean, pull: 70))
  expect crossing.phase == :stuck and not has_vented and crossing.hold.suction > 40
  expect 0.5 < crossing.held.bed - crossing.held.pose.at.y < 2.0
}

test "a hand that trembles doesn't do the work of rocking" {
  var crossing = stuck_in(:clay)
  has_vented = lets_air_in(edit crossing, 10, now => rocking(now, 70, side: 6, width: 0.05))
  expect crossing.phase == :stuck and not has_vented and crossing.hold.suction > 40
}

test "nor does leaning one way over and over, without going past upright" {
  (side, way) = (each(6, 24), each(F32(-1.0), 1.0))
  var crossing = stuck_in(:clay)
  has_vented = lets_air_in(edit crossing, 10, now => {
    leaning(max(rocking(now, 70, side: side).lean, 0.0) * way, pull: 70)
  })

  expect crossing.phase == :stuck and not has_vented and crossing.hold.suction > 40
}

test "a boot that's let go sinks back" {
  var crossing = stuck_in(:clay)
  play_phase(edit crossing, 2, _ => pulling(70))
  lifted = crossing.held.pose.at.y
  play_phase(edit crossing, 2, _ => Tug {})
  expect lifted + 0.4 < crossing.held.pose.at.y <= crossing.held.bed
}

test "rocking lets air under a boot in clay, and then a gentle pull is enough" {
  var crossing = stuck_in(:clay)
  has_vented = lets_air_in(edit crossing, 12, now => swaying(now, 45, 70.0))
  expect crossing.phase is :swinging(_) and has_vented
}

test "air breaks the suction in the tick when a plain search finds it under the leaning sole" {
  set_time_limit(120s)
  (soil, period) = (each(Soil.all), each(F32(12.0), 30.0, 45.0, 60.0))
  var crossing = stuck_in(soil), ticks_with_air = 0
  for _ in 0..15 * 60 {
    crossing.advance(swaying(crossing, 45, period))
    if crossing.phase != :stuck { break }
    (pose, reached) = (crossing.held.pose, aired(crossing.ground.cells))
    if reached.any(at => is_under_sole(pose, at)) {
      expect crossing.hold.vent is not none and crossing.hold.suction == 0
      ticks_with_air += 1
    } else if not reached.any(at => is_by_sole(pose, at)) {
      expect crossing.hold.vent is none and crossing.hold.suction >= 45 - 28
    }
  }

  expect ticks_with_air > 0 and crossing.phase is :swinging(_)
}

test "the low pressure under a sole has gone in the tick when air gets there" {
  var crossing = stuck_in(:clay), suction = 0
  while crossing.hold.vent is none and crossing.tick < 900 {
    suction = crossing.hold.suction
    crossing.advance(swaying(crossing, 70, 45.0))
  }

  // A hollow begins to glow violet at -470.
  path = crossing.hold.vent else panic("no air got in")
  expect suction > 40 and crossing.pressures[path[0]] > -470
}

test "ooze slumps back faster than slow rocking can open it" {
  set_time_limit(60s)
  var slow = stuck_in(:ooze), brisk = stuck_in(:ooze)
  expect not lets_air_in(edit slow, 20, now => swaying(now, 60, 200.0))
  expect lets_air_in(edit brisk, 8, now => swaying(now, 60, 45.0)) and brisk.phase is :swinging(_)
}

test "quick rocking frees a boot from clay and from ooze" {
  set_time_limit(60s)
  (soil, side) = (each(Soil.clay, :ooze), each(30, 18, 15, 12, 6))
  var crossing = stuck_in(soil)
  has_vented = lets_air_in(edit crossing, 15, now => rocking(now, 56, side: side))
  expect crossing.phase is :swinging(_) and has_vented
}

test "strokes of two thirds the width free a boot from ooze, quickly as well as at an easy pace" {
  side = each(21, 8)
  var crossing = stuck_in(:ooze)
  play_phase(edit crossing, 15, now => rocking(now, 56, side: side, width: 0.65))
  expect crossing.phase is :swinging(_)
}

test "a walker who sways quickly and takes the longest strides is across in two minutes" {
  set_time_limit(180s)
  var crossing = Crossing.new(each(u16(1), 5, 6, 7))
  while not crossing.is_over() and crossing.tick < 120 * 60 {
    crossing.advance(walking(crossing, swaying(crossing, 56, 30.0), 1.0, aim_ticks: 30))
  }

  expect crossing.phase == :across and crossing.slips == 0
}

// Rocks each boot free and steps with this lean, until the crossing is over.
//
// The picture carries the last column on to the right, so mud that got there would show as a wall.
fn cross(take crossing: Crossing, lean: F32) {
  far_end = heave(crossing.ground, grid.columns - 1)
  while not crossing.is_over() and crossing.walked < 180 * 60 {
    crossing.advance(walking(crossing, swaying(crossing, 60, 20.0), lean, aim_ticks: 30))

    expect everything_fits(crossing.ground)
  }

  expect crossing.phase == :across and heave(crossing.ground, grid.columns - 1) == far_end
}

test "strides of each length get across the first flat without overfilling a cell" {
  set_time_limit(120s)
  cross(Crossing.new(1), each(F32(-1.0), 0.0, 1.0))
}

type NearBank = Int where 245 <= it <= 269
type Length = Int where 20 <= it <= 30

// A crossing whose front boot has landed at `front`, after a stride of this length.
fn stuck_at(seed: u16, tick: Size, front: NearBank, length: Length) -> Crossing {
  var ground = terrain.lay(seed)
  held = plant(edit ground, F32(front - length), Pose { at: vec2(0.0, -50.0) })
  other = plant(edit ground, F32(front), held.pose)
  Crossing { seed, pressures: List.filled(grid.size, 0), ground, held, other, tick, since: tick }
}

test "wherever the last steps land, they overfill no cell and push no mud to the far end" (
  seed: u16,
  tick: u16,
  front: NearBank,
  length: Length,
  lean: Percent,
) {
  set_time_limit(120s)
  cross(stuck_at(seed, tick, front, length), F32(lean) / 100.0)
}

test "nor do the farthest steps that there can be, from just short of the bank" {
  set_time_limit(120s)
  cross(stuck_at(1, 0, 269, 20), 1.0)
}

test "a hard pull takes the foot out, and the third slip loses the boot" {
  var crossing = stuck_in(:clay)
  for slips in 1..most_slips {
    play_phase(edit crossing, 2, _ => pulling(100))
    expect crossing.phase == :slipped and crossing.slips == slips and crossing.hold.suction == 0

    // The foot stays out until the player lets go.
    play_phase(edit crossing, 2, _ => pulling(100))
    expect crossing.phase == :slipped
    play_phase(edit crossing, 2, _ => Tug {})
    expect crossing.phase == :stuck
  }

  play_phase(edit crossing, 2, _ => pulling(100))
  expect crossing.phase == :boot_lost
}

test "a pull just over the grip takes the foot out, which stays out for a second and a half" {
  var crossing = stuck_in(:clay)
  play_phase(edit crossing, 3, _ => pulling(72))
  expect crossing.phase == :stuck and crossing.held.foot.slide == 0

  play_phase(edit crossing, 3, _ => pulling(73))
  expect crossing.phase == :slipped and crossing.tick == 180 + 100

  play_phase(edit crossing, 3, _ => Tug {})
  expect crossing.phase == :stuck and crossing.tick == 180 + 100 + 90
}

test "air under a boot doesn't lift it without a pull that exceeds the drag" {
  var crossing = stuck_in(:clay)
  has_vented = lets_air_in(edit crossing, 10, now => swaying(now, 5, 45.0))
  expect has_vented and crossing.phase == :stuck
  expect crossing.held.pose.at.y == crossing.held.bed
}

test "a sealed boot isn't free just because there's a deep hole behind it" {
  var cells = stuck_in(:clay).ground.cells
  for k in 0..12 * 26 { cells[grid.place(21 + k % 12, k / 12)] = Cell {} }
  var crossing = Crossing { ..stuck_in(:clay), ground: Ground(cells) }
  play_phase(edit crossing, 2, _ => pulling(70))
  expect crossing.phase == :stuck and crossing.hold.suction > 40

  play_phase(edit crossing, 10, now => swaying(now, 60, 45.0))
  expect crossing.phase is :swinging(_)
}

test "nor is one whose bank has been worn down by a minute of rocking" {
  set_time_limit(120s)
  var crossing = Crossing.new(1)
  while crossing.strides < 2 or crossing.phase == :stuck {
    ticks = crossing.ticks_in_phase()
    crossing.advance(match crossing.phase {
      :stuck if crossing.strides == 0 => pulling(65)
      :stuck if ticks < 60 * 60 => swaying(crossing, 0, 20.0)
      :stuck if ticks < 70 * 60 => leaning(1.0, pull: 70)
      :stuck => swaying(crossing, 60, 20.0)
      :swinging(_) if ticks < 30 => pulling(0)
      else => Tug {}
    })
  }

  (pose, cells) = (crossing.held.pose, crossing.ground.cells)
  hollow = suction.hollow(crossing.ground, pose.sole())
  expect crossing.phase is :swinging(_)
  expect aired(cells).any(at => is_by_sole(pose, at))
    or hollow.sum(at => cells[at].free_water()) > hollow.sum(at => cells[at].air())
}

test "the tide comes in over a crossing" {
  var crossing = Crossing.new(1, tick: 140 * 60)
  expect crossing.ground.at(150, top - 2).water == 0
  play_phase(edit crossing, 1, _ => Tug {})
  expect crossing.ground.at(150, top - 2).water == full
}

test "a free boot lands where the player lets go, and then the other one is held" {
  (lean, x) = each((F32(-1.0), F32(87.0)), (1.0, 97.0))
  var crossing = stuck_in(:sand)
  play_phase(edit crossing, 5, _ => pulling(65))
  play_phase(edit crossing, 2, _ => leaning(lean))
  expect crossing.phase == :swinging(x)
  for _ in 0..2 { play_phase(edit crossing, 2, _ => Tug {}) }
  expect crossing.phase == :stuck and crossing.strides == 1
  expect crossing.other.pose.at.x == x and crossing.held.pose.at.x == 67.0
}

// The first boot has been stopped as it started down over 87.
fn hanging() -> Crossing {
  var crossing = stuck_in(:sand)
  play_phase(edit crossing, 5, _ => pulling(65))
  play_phase(edit crossing, 2, _ => leaning(-1.0))
  play_phase(edit crossing, 2, _ => Tug {})
  crossing.hang()
  crossing
}

test "a hanging boot waits with the clock running, and lands once it's been held and let go" {
  var crossing = hanging()
  (pose, walked) = (crossing.held.pose, crossing.walked)
  play_phase(edit crossing, 10, _ => Tug {})
  expect crossing.phase == :hanging(87.0) and crossing.held.pose == pose
  expect crossing.walked == walked + 600

  crossing.advance(leaning(1.0))
  expect crossing.phase == :swinging(97.0)
  for _ in 0..2 { play_phase(edit crossing, 2, _ => Tug {}) }
  expect crossing.phase == :stuck and crossing.strides == 1 and crossing.other.pose.at.x == 97.0
}

test "the walker steps with a hanging boot, however long it has waited" {
  var crossing = hanging()
  play_phase(edit crossing, each(0, 5), _ => Tug {})
  for _ in 0..3 { play_phase(edit crossing, 2, autopilot.tug) }
  expect crossing.phase == :stuck and crossing.strides == 1
}

// The room in the hole that the first boot leaves, from two cells below the surface down.
fn hole(crossing: Crossing) -> Int {
  List.filled_by(20 * 12, k => crossing.ground.at(32 + k % 20, top + 2 + k / 20).gap()).sum()
}

test "a boot leaves a hole in each soil, which goes on closing behind the walker" {
  set_time_limit(180s)
  var crossing = stuck_in(each(Soil.all))
  play_phase(edit crossing, 15, now => swaying(now, 60, 45.0))
  for _ in 0..2 { play_phase(edit crossing, 3, _ => Tug {}) }
  fresh = hole(crossing)
  expect crossing.strides == 1 and fresh > 40 * full

  for _ in 0..6 {
    before = hole(crossing)
    play_phase(edit crossing, 10, _ => Tug {})
    expect before * 2 / 3 < hole(crossing) < before
  }

  expect hole(crossing) < fresh * 4 / 5
}

type Percent = Int where -100 <= it <= 100
data Move { is_holding: Bool, pull: Force, lean: Percent }
type Moves = List<Move> where it.size <= 12

// Each move lasts a quarter of a second, and they're repeated so that rocking can build up.
test "however the leg is handled, everything fits and the boots stay in the flat" (
  seed: u16,
  tick: u16,
  moves: Moves,
) {
  set_time_limit(120s)
  var crossing = Crossing.new(seed, tick: tick)
  for move in moves + moves + moves {
    tug = Tug { is_holding: move.is_holding, pull: move.pull, lean: F32(move.lean) / 100.0 }
    for _ in 0..15 { crossing.advance(tug) }
    expect everything_fits(crossing.ground)
    expect 0.0 < crossing.held.pose.at.y < 28.0 and 30.0 < crossing.held.pose.at.x < 310.0
  }
}
