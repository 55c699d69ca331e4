// Everything behind the cut: the sky, the far hills, and the flat as it runs out to the sea.
import shading { Rgb, Vec2, exp, mix, noise, rgb, saturate, sin, smoothstep, srgb, vec2 }
import ../flat/terrain
import ./scene { Scene }

pub const horizon: F32 = -7.0

const noon_zenith = srgb(0x5ea3d6)
const noon_haze = srgb(0xe4f0ec)
const dusk_zenith = srgb(0x5a66a8)
const dusk_haze = srgb(0xffc08a)
const hills = srgb(0x35648a)
pub const wet_mud = srgb(0x86694a)
const marsh = srgb(0x74924e)
const sea_green = srgb(0x2f8f9c)

pub fn color_at(at: Vec2, scene: Scene) -> Rgb {
  if at.y < horizon { sky_and_hills(at, scene) } else { flat(at, scene) }
}

// Where a point on the flat is drawn. At a `distance` of 1.0 it's on the cut itself.
pub fn project(x: F32, distance: F32, scene: Scene) -> Vec2 {
  vec2(mix(scene.center().x, x, 1.0 / distance), mix(horizon, terrain.level, 1.0 / distance))
}

// How deep the sea is over the flat at some distance. It's negative where the tide is out.
pub fn flood(distance: F32, scene: Scene) -> F32 {
  terrain.level + 23.0 * (1.0 - 1.0 / distance).powi(2) - scene.tide
}

fn haze(scene: Scene) -> Rgb { noon_haze.mix(dusk_haze, scene.evening) }

// The sun is so far away that it keeps its place in the window. x is from the window's middle.
fn sun_at(scene: Scene) -> Vec2 { vec2(34.0, horizon - mix(33.0, 8.0, scene.evening)) }

fn clear_sky(at: Vec2, scene: Scene) -> Rgb {
  zenith = noon_zenith.mix(dusk_zenith, scene.evening)
  from_sun = (vec2(at.x - scene.center().x, at.y) - sun_at(scene)).length()
  glow = rgb(1.0, 0.72, 0.36) * (exp(-from_sun / 11.0) * 0.6)
  zenith.mix(haze(scene), exp((at.y - horizon) / 19.0)) + glow
}

fn sky_and_hills(at: Vec2, scene: Scene) -> Rgb {
  (x, height) = (at.x - scene.center().x, horizon - at.y)
  sun = scene.coverage((vec2(x, at.y) - sun_at(scene)).length() - 3.4)
  var color = clear_sky(at, scene).mix(rgb(1.5, 1.35, 1.0), sun)

  // The clouds are a ceiling that's seen from below, so they crowd together toward the horizon.
  ceiling = vec2(x + scene.center().x * 0.04, 130.0) / (height + 16.0) * vec2(1.3, 1.9)
    + vec2(scene.time * 0.012, 0.0)
  thickness = billows(ceiling)
  lit = saturate(0.6 + (thickness - billows(ceiling + vec2(0.05, -0.12))) * 5.0)
  shadow = rgb(0.6, 0.68, 0.8).mix(rgb(0.42, 0.3, 0.46), scene.evening)
  cloud = shadow.mix(rgb(1.0, 1.0, 0.98).mix(rgb(1.15, 0.68, 0.48), scene.evening), lit)
  color = color.mix(cloud, smoothstep(0.53, 0.66, thickness) * smoothstep(1.0, 14.0, height) * 0.92)

  for layer in 0..2 {
    along = x + scene.center().x * (0.03 + F32(layer) * 0.04) + F32(layer) * 300.0
    ridge = noise(vec2(along / 42.0, 3.5)) * 13.0
      + noise(vec2(along / 7.0, 0.5)) * 1.2
      - 4.0
      - F32(layer) * 2.6
    color =
      color.mix(hills.mix(haze(scene), 0.36 - F32(layer) * 0.22), scene.coverage(height - ridge))
  }

  color
}

fn billows(at: Vec2) -> F32 {
  noise(at) * 0.6 + noise(at * 2.3) * 0.27 + noise(at * 5.7) * 0.13
}

fn flat(at: Vec2, scene: Scene) -> Rgb {
  distance = (terrain.level - horizon) / max(at.y - horizon, 0.2)
  plan = vec2(mix(scene.center().x, at.x, distance), distance.ln() * 170.0)
  hollows = billows(plan / vec2(34.0 * distance.sqrt(), 17.0) + F32(scene.seed % 64))
  ripples = sin(plan.y * 1.1 + noise(plan / vec2(7.0, 9.0)) * 8.0) / distance.powi(2)

  // Wet mud is a dull mirror, and water is a bright one.
  swell = noise(vec2(plan.x / (9.0 * distance), plan.y * 0.4 + scene.time * 0.7)) - 0.5
  mirrored =
    clear_sky(vec2(at.x + swell * 7.0, horizon - (at.y - horizon) * 1.3 + swell * 4.0), scene)
  mud = (wet_mud * scene.sunlight() * (0.8 + ripples * 0.1 + (0.5 - hollows) * 0.7)).mix(
    mirrored,
    0.26 - 0.22 / distance,
  )

  bank = smoothstep(0.0, 22.0, beyond_shore(plan.x, distance) + (0.5 - hollows) * 30.0)
  lapping = sin(scene.time * 0.9 + plan.x * 0.03) * 0.12
  sea = flood(distance, scene) + (hollows - 0.5) * 4.0 + lapping - bank * 14.0
  pool = (hollows - 0.6 - bank) * 9.0 + ripples * 0.1
  water = mirrored.mix(sea_green * scene.sunlight(), 0.18 + smoothstep(0.0, 2.5, sea) * 0.3)
  foam = smoothstep(0.3, 0.0, sea.abs()) * 0.5

  grass = marsh * scene.sunlight() * (0.7 + noise(plan * vec2(0.5, 0.3)) * 0.5)
  land = mud.mix(grass, smoothstep(0.45, 0.6, bank))
  land
    .mix(water, smoothstep(0.0, 0.1 * distance + 0.05, max(sea, pool)))
    .mix(scene.sunlight(), foam)
    .mix(haze(scene), smoothstep(2.0, 40.0, distance) * 0.45)
}

// How far a point is onto either bank. They draw apart with distance, as an estuary's do.
fn beyond_shore(x: F32, distance: F32) -> F32 {
  max(x - terrain.far_bank, 24.0 - x) / distance - (distance - 1.0) * 14.0
}
