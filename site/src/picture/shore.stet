// The things that stand on the flat and its banks: marker poles, a boat, grass and a hut.
import shading { Vec2, direction, random, sin, srgb, vec2, white }
import ../flat/terrain
import ./backdrop
import ./scene { Scene }
import ./stroke { Stroke, dot, line, outlined, taper }

const wood = srgb(0x4a382c)
const paint = srgb(0x2f6fae)
const red = srgb(0xdc3428)
const pale_grass = srgb(0xb4c064)
const dark_grass = srgb(0x3f6e38)

pub fn strokes(scene: Scene) -> List<Stroke> {
  var all = boat(scene)
  for k in reverse 0..7 {
    all.append(pole(140.0 + F32(k * k) * 15.0, 1.35 + F32(k * k) * 0.16, scene))
  }

  all + hut(scene) + grass(scene)
}

// It lies on its side while the tide is out, and rights itself as the sea lifts it.
fn boat(scene: Scene) -> List<Stroke> {
  distance: F32 = 3.6
  afloat = shading.smoothstep(0.0, 3.0, backdrop.flood(distance, scene))
  heel = direction(shading.mix(-0.2, sin(scene.time * 1.1) * 0.05, afloat)) / distance
  keel = backdrop.project(190.0, distance, scene)
  (stern, bow) = (keel + vec2(-15.0, -3.0).rotate(heel), keel + vec2(17.0, -4.5).rotate(heel))
  top = keel + vec2(2.0, -46.0).rotate(heel)
  [
    line(bow, top, 0.05, wood),
    line(stern, top, 0.05, wood),
    line(keel, top, 0.17, wood),
    line(
      keel + vec2(-7.0, -7.0).rotate(heel),
      keel + vec2(0.0, -7.0).rotate(heel),
      0.75,
      white * 0.9,
    ),
    line(keel + vec2(-14.0, -13.0).rotate(heel), keel + vec2(0.5, -12.0).rotate(heel), 0.3, red),
    taper(keel + vec2(-9.0, -1.0).rotate(heel), stern, 0.9, 0.5, paint),
    taper(keel + vec2(6.0, -1.0).rotate(heel), bow, 0.9, 0.2, paint),
    line(keel + vec2(-9.0, -1.0).rotate(heel), keel + vec2(6.0, -1.0).rotate(heel), 0.9, paint),
    line(stern + vec2(-1.0, -1.2).rotate(heel), bow, 0.24, white),
  ]
}

// Poles with a bunch of twigs on top mark the way along a creek.
fn pole(x: F32, distance: F32, scene: Scene) -> List<Stroke> {
  foot = backdrop.project(x, distance, scene)
  top = foot + vec2(sin(x) * 2.5, -24.0) / distance
  reflection = line(foot, foot + vec2(sin(x), 6.0) / distance, 0.35 / distance, wood, alpha: 0.3)
  twigs = List.filled_by(
    5,
    k => line(
      top,
      top + direction(-2.05 + F32(k) * 0.24) * (5.0 / distance),
      0.15 / distance,
      wood,
    ),
  )
  twigs + [reflection, line(foot, top, 0.4 / distance, wood)]
}

// The striped hut on the far bank is what the walker is making for.
fn hut(scene: Scene) -> List<Stroke> {
  floor = backdrop.project(terrain.far_bank + 112.0, 1.4, scene)
  planks = List.filled_by(13, k => {
    x = F32(k) * 2.4 - 14.4
    top = floor + vec2(x, -42.0 + x.abs() * 0.62)
    taper(
      top,
      floor + vec2(x, 0.0),
      1.3,
      1.3,
      if k % 2 == 0 { paint } else { white * 0.9 },
      style: :hem,
    )
  })

  ridge = floor + vec2(0.0, -43.5)
  outlined(planks)
    + outlined([taper(floor + vec2(0.0, -22.0), floor, 5.5, 5.5, red, style: :hem)])
    + outlined([
      line(ridge, floor + vec2(-18.0, -32.0), 1.1, wood),
      line(ridge, floor + vec2(18.0, -32.0), 1.1, wood),
    ])
    + outlined([dot(floor + vec2(0.0, -33.5), 2.0, pale_grass)])
    + [dot(floor + vec2(-3.4, -11.0), 0.7, white)]
}

fn grass(scene: Scene) -> List<Stroke> {
  List.filled_by(300, k => {
    inland = random(k).sqrt() * 70.0
    x = if k % 2 == 0 { 22.0 - inland } else { terrain.far_bank + 14.0 + inland }
    root = vec2(x, terrain.surface(scene.seed, x) + 1.0)
    wind = sin(scene.time * 1.6 + x * 0.2) * 0.14 - 0.15
    tip = root + direction(-1.9 + random(k + 500) * 0.8 + wind) * (3.0 + random(k + 900) * 6.0)
    taper(root, tip, 0.36, 0.06, dark_grass.mix(pale_grass, random(k + 1300)), style: :plain)
  })
}
