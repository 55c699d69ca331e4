// Draws the cockles. They're bright, large and inked, where the bits of shell are pale and small.
import shading { Vec2, direction, sin, srgb }
import ../hunt/cockle { Kind }
import ../hunt/hunt { Hunt }
import ../walk/crossing { Crossing }
import ./stroke { Stroke, dot, line, outlined, taper }

const pink = srgb(0xff8fae)
const gold = srgb(0xffa514)
const glow = srgb(0xffffb0) * 1.15

// How far a glow spreads past a cockle's edge.
pub const glow_width: F32 = 2.0

// A fan of ribs, which spreads upward from its hinge unless it's turned.
pub fn shell(kind: Kind, at: Vec2, turn: F32 = 0.0, alpha: F32 = 1.0) -> List<Stroke> {
  (radius, color) = (kind.radius, if kind == :small { pink } else { gold })
  hinge = at + direction(1.57 + turn) * (radius * 0.7)
  ribs = List.filled_by(5, k => {
    tip = at + direction(-1.57 + turn + F32(k - 2) * 0.72) * (radius * 0.68)
    taper(
      hinge,
      tip,
      radius * 0.2,
      radius * 0.36,
      color * if k % 2 == 0 { 1.1 } else { 0.72 },
      style: :plain,
    )
  })

  ears = direction(turn) * (radius * 0.3)
  outlined([line(hinge - ears, hinge + ears, radius * 0.2, color * 0.72)] + ribs)
    .map(stroke => Stroke { ..stroke, alpha })
}

// Those that are in the mud. One that's being drawn up wriggles as it goes.
pub fn strokes(hunt: Hunt, crossing: Crossing, time: F32) -> List<Stroke> {
  var all = List<Stroke>()
  if hunt.aimed_at(crossing) is some(cockle) {
    spread = glow_width * (0.9 + sin(time * 7.0) * 0.1)
    for ring in 1..=5 {
      all.push(
        dot(cockle.middle(), cockle.kind.radius + spread * F32(ring) / 5.0, glow, alpha: 0.42)
      )
    }
  }

  for cockle in hunt.cockles {
    if cockle.whereabouts != :mud { continue }
    all.append(shell(cockle.kind, cockle.middle(), turn: sin(F32(cockle.drawn) * 0.42) * 0.2))
  }

  all
}
