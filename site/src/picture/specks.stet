// Small moving things that show what's going on: water as it seeps, air as it rushes in, and
// splashes. They're only marks on the picture, and take nothing from the ground.
import shading { Vec2, direction, random, smoothstep, srgb, vec2 }
import ../flat/cell
import ../flat/grid { Place, place_at }
import ../flat/seep
import ../walk/crossing { Crossing }
import ../walk/press
import ./stroke { Stroke, line }

pub table Kind | lifetime: Int | radius: F32 | color: u32 {
  trickle      | 80            | 0.16        | 0xbaf4ff
  puff         | 22            | 0.5         | 0xffffff
  splash       | 60            | 0.36        | 0xcdeefa
  clod         | 60            | 0.5         | 0x5c4030
}

// `velocity` is in cells a tick, and `age` is in ticks.
pub data Speck { kind: Kind, at: Vec2, velocity: Vec2 = Vec2.zero(), age: Int = 0 }

pub type Specks { pub readonly all: List<Speck> = [], seed: u32 = 0, was_down: Bool = true }
  claim every speck in @all { speck.age < speck.kind.lifetime }

pub fn Specks.new() -> Specks { Specks {} }

pub fn Specks.advance(edit self, crossing: Crossing) {
  if crossing.hold.suction > 0 { @add_trickles(crossing) }
  if crossing.hold.vent is some(path) and crossing.hold.tension > 0 { @add_puffs(crossing, path) }

  // Mud flies when a sole comes out of it, and when one slaps down.
  pose = crossing.held.pose
  is_down = crossing.phase is :stuck | :slipped | :boot_lost | :across
    or (crossing.phase is :treading(_) and press.depth(crossing.ground, pose) > 0.0)
  if is_down != @was_down {
    @add_spray(pose.at, if is_down { 24 } else { 60 })
  }

  @was_down = is_down

  for edit speck in @all { speck.advance(crossing) }
  @all.retain(speck => speck.age < speck.kind.lifetime)
}

// A number from -1.0 to 1.0.
fn Specks.scatter(edit self) -> F32 {
  @seed = @seed +% 1
  random(@seed) * 2.0 - 1.0
}

fn Specks.add_trickles(edit self, crossing: Crossing) {
  for _ in 0..5 {
    at = crossing.held.pose.at + vec2(@scatter() * 17.0, 3.0 + @scatter() * 10.0)
    if crossing.pressures[place_at(at)] < -40 and is_in_mud(crossing, at) {
      @all.push(Speck { kind: :trickle, at })
    }
  }
}

// The path runs from the sole to the sky, so the air goes along it backward.
fn Specks.add_puffs(edit self, crossing: Crossing, path: [Place]) {
  for k in 1..path.size {
    (from, to) = (grid.center_of(path[k]), grid.center_of(path[k - 1]))
    if from.y < crossing.held.pose.at.y - 13.0 or @scatter() < 0.6 { continue }
    @all.push(Speck {
      kind: :puff,
      at: from + vec2(@scatter(), @scatter()) * 0.25,
      velocity: (to - from) * 0.16,
    })
  }

  // Once it's at the sole, it spreads under the whole boot.
  inlet = grid.center_of(path[0])
  @all.push(Speck {
    kind: :puff,
    at: inlet,
    velocity: (crossing.held.pose.at + vec2(0.0, 0.6) - inlet) * 0.07,
  })
}

fn Specks.add_spray(edit self, sole: Vec2, count: Int) {
  for k in 0..count {
    side = @scatter()
    velocity = direction(-1.57 + side * 1.1) * (0.62 + @scatter() * 0.3)
    kind: Kind = if k % 2 == 0 { :splash } else { :clod }
    @all.push(Speck { kind, at: sole + vec2(side * 8.0, -0.5), velocity })
  }
}

fn Speck.advance(edit self, crossing: Crossing) {
  match @kind {
    :trickle => {
      @velocity = @velocity.mix(seepage_at(crossing, @at), 0.2)
      if not is_in_mud(crossing, @at) { @age += 12 }
    }
    :puff => {}
    :splash | :clod => {
      @velocity.y += 0.03
      if @velocity.y > 0.0 and is_in_mud(crossing, @at) { @age = @kind.lifetime }
    }
  }

  @at += @velocity
  @age += 1
}

// The way that the water really is seeping. The square root keeps its creep through clay from being
// too slow to see.
fn seepage_at(crossing: Crossing, at: Vec2) -> Vec2 {
  (left, right) =
    (pressure_at(crossing, at - vec2(1.0, 0.0)), pressure_at(crossing, at + vec2(1.0, 0.0)))
  (above, below) =
    (pressure_at(crossing, at - vec2(0.0, 1.0)), pressure_at(crossing, at + vec2(0.0, 1.0)))
  flow =
    vec2(left - right, above - below) * F32(seep.permeability(crossing.ground.cells[place_at(at)]))
  flow.normalize_or_zero() * (flow.length().sqrt() * 0.0004)
}

fn pressure_at(crossing: Crossing, at: Vec2) -> F32 { F32(crossing.pressures[place_at(at)]) }

fn is_in_mud(crossing: Crossing, at: Vec2) -> Bool {
  crossing.ground.cells[place_at(at)].mud() > cell.full / 2
}

// Each one fades in and out, and is drawn longer the faster it goes.
pub fn Specks.strokes(self) -> List<Stroke> {
  @all.map(speck => {
    life = F32(speck.age) / F32(speck.kind.lifetime)
    alpha = smoothstep(0.0, 0.1, life) * smoothstep(1.0, 0.7, life) * 0.9
    tail = speck.velocity * if speck.kind == :trickle { 7.0 } else { 0.8 }
    line(speck.at - tail, speck.at, speck.kind.radius, srgb(speck.kind.color), alpha: alpha)
  })
}
