// Gulls overhead, and oystercatchers that feed on the flat. The time alone says where each one is.
import shading { Vec2, cos, direction, modulo, random, sin, smoothstep, srgb, vec2, white }
import ./backdrop
import ./scene { Scene }
import ./stroke { Stroke, dot, line, taper }

const black_feathers = srgb(0x22202a)
const gray_feathers = srgb(0x9aa6b4)
const bill = srgb(0xff6a20)

pub fn strokes(scene: Scene) -> List<Stroke> {
  var all = List<Stroke>()
  for k in reverse 0..14 { all.append(oystercatcher(k, scene)) }
  for k in 0..7 { all.append(gull(k, scene)) }
  all
}

// Each one crosses a stretch of sky that's wider than any window, and then starts again.
fn gull(k: Int, scene: Scene) -> List<Stroke> {
  size = 0.7 + random(k + 40) * 0.7
  along = modulo(F32(k) * 61.0 + scene.time * size * 3.5 - scene.center().x * size * 0.3, 420.0)
  at = vec2(
    scene.center().x + along - 210.0,
    -19.0 - random(k + 50) * 17.0 + sin(scene.time * 0.4 + F32(k)) * 2.5,
  )

  // It glides for a while between bouts of flapping.
  beat =
    sin(scene.time * 6.0 + F32(k)) * smoothstep(-0.2, 0.4, sin(scene.time * 0.5 + F32(k) * 2.0))
  var all: List<Stroke> = [dot(at, 0.42 * size, white)]
  for side in [F32(-1.0), 1.0] {
    wrist = at + vec2(side * 1.5, -0.6 - beat * 0.6) * size
    tip = at + vec2(side * 3.4, -0.2 - beat * 1.5) * size
    all.push(taper(at, wrist, 0.3 * size, 0.28 * size, white, style: :plain))
    all.push(taper(wrist, tip, 0.28 * size, 0.07, gray_feathers * 0.6, style: :plain))
  }

  all
}

// It wanders to and fro, and probes the mud each time that it turns. It leaves as the sea comes in.
fn oystercatcher(k: Int, scene: Scene) -> List<Stroke> {
  distance = 1.3 + F32(k) * 0.13
  presence = smoothstep(-0.5, -2.0, backdrop.flood(distance, scene))
  phase = scene.time * (0.22 + random(k + 70) * 0.15) + F32(k) * 2.0
  feet = backdrop.project(modulo(F32(k) * 97.0, 260.0) + 10.0 + sin(phase) * 12.0, distance, scene)
  size = vec2(if cos(phase) < 0.0 { -1.0 } else { 1.0 }, 1.0) / distance
  probing = smoothstep(0.6, 0.3, cos(phase).abs()) * (0.8 + sin(scene.time * 9.0) * 0.2)
  gait = sin(scene.time * 8.0 + F32(k)) * cos(phase)

  (breast, tail) = (feet + vec2(0.8, -3.8) * size, feet + vec2(-3.2, -3.9 - probing) * size)
  head = breast + direction(-1.0 + probing * 1.2) * 2.2 * size
  parts = [
    line(feet + vec2(gait, 0.0) * size, feet + vec2(0.0, -3.0) * size, 0.16 / distance, bill),
    line(feet - vec2(gait, 0.0) * size, feet + vec2(0.0, -3.0) * size, 0.16 / distance, bill),
    taper(breast + vec2(-0.2, 0.5) * size, tail, 1.4 / distance, 0.3 / distance, white),
    taper(breast - vec2(0.0, 0.4) * size, tail, 1.2 / distance, 0.3 / distance, black_feathers),
    taper(
      head,
      head + direction(0.35 + probing * 0.9) * 3.2 * size,
      0.3 / distance,
      0.1 / distance,
      bill,
    ),
    line(breast, head, 0.8 / distance, black_feathers),
  ]

  parts.map(part => Stroke { ..part, alpha: presence })
}
