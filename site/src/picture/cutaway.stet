// The face of the cut: its mud, its water, and the pressure in it. The cells go to the GPU as two
// small textures, and the shader draws smooth outlines through them.
import gpu
import graphics { Frame, RenderPass, Texture }
import shading {
  Rgb, Rgba, Vec2, fract, mix, noise, rgb, rgba, saturate, sin, smoothstep, srgb, vec2,
}
import ../flat/cell { full }
import ../flat/grid
import ../flat/ground { Ground }
import ../flat/seep { Pressure }
import ../flat/terrain
import ./backdrop
import ./lip { Lip }
import ./scene { Scene, speckle }

const sand = srgb(0xc9a570)
const ooze = srgb(0x5c4030)
const clay = srgb(0x8795a0)
const shell = srgb(0xf3e6d0)
const water = srgb(0x3fb4cf)
const fresh_air = srgb(0xc4e6ff)
const suction = srgb(0x8a2be2)

// The mud's outline is drawn where this much of a cell is solid, so a gap that's wide enough for
// air is wide enough to see.
const outline: F32 = 0.68

// `solids` has each cell's sand, ooze, clay and boot. `fluids` has its free water, how low its
// pressure is, and how far it is below the lip.
pub data Cutaway { solids: Texture, fluids: Texture }

pub fn Cutaway.of(edit frame: Frame, ground: Ground, pressures: [Pressure], lip: Lip) -> Cutaway {
  solids = ground.cells.map(cell => pack(cell.sand, cell.ooze, cell.clay, cell.boot))
  fluids = List.filled_by(grid.size, at => {
    below_lip = F32(grid.row_of(at)) + 0.5 - lip.heights[grid.column_of(at)]
    depth = ((below_lip + 2.0) / 16.0 * F32(full)).to_int_clamped(0, full)
    pack(ground.cells[at].free_water(), -pressures[at] * 3, depth, 0)
  })

  Cutaway { solids: upload(edit frame, solids), fluids: upload(edit frame, fluids) }
}

fn pack(r: Int, g: Int, b: Int, a: Int) -> u32 {
  byte(r) | (byte(g) << 8) | (byte(b) << 16) | (byte(a) << 24)
}

fn byte(units: Int) -> u32 { u32(units.clamp(0, full) * 255 / full) }

fn upload(edit frame: Frame, cells: [u32]) -> Texture {
  packed = gpu.Buffer.of(cells)
  frame.render_to_texture(grid.columns, grid.rows, shading.transparent, (edit pass) => {
    pass.fill_with_alpha(:replace, pixel => {
      Rgba.from_bytes(packed.items()[grid.place_at(vec2(pixel.x, pixel.y))])
    })
  })
}

fn uv_of(at: Vec2) -> Vec2 { at / vec2(F32(grid.columns), F32(grid.rows)) }

fn total(solids: Rgba) -> F32 { solids.r + solids.g + solids.b + solids.a }

// Four samples around a point round off the corners that the cells would otherwise show.
fn Cutaway.solids_at(self, at: Vec2) -> Rgba {
  (
    @solids.sample(uv_of(at + vec2(0.28, 0.1))) + @solids.sample(uv_of(at + vec2(-0.1, 0.28)))
      + @solids.sample(uv_of(at + vec2(-0.28, -0.1))) + @solids.sample(uv_of(at + vec2(0.1, -0.28)))
  ) / 4.0
}

pub fn Cutaway.draw(self, edit pass: RenderPass, scene: Scene) {
  pass.fill_with_alpha(:premultiplied, pixel => {
    at = pixel.position_2d()
    if at.y < 0.5 { shading.transparent } else { @color_at(at, scene) }
  })
}

fn Cutaway.color_at(self, at: Vec2, scene: Scene) -> Rgba {
  rough = at + vec2(noise(at * 0.9) - 0.5, noise(at * 0.8 + 40.0) - 0.5) * 0.35
  (solids, fluids) = (@solids_at(rough), @fluids.sample(uv_of(at)))
  is_mud = scene.coverage(outline - total(solids))

  // A hollow that's under suction glows, and any water in it lies on top of that.
  below_lip = fluids.b * 16.0 - 2.0
  crack = @crack_at(at) * smoothstep(-0.5, 2.0, below_lip)
  wall = back_wall(at, below_lip, scene).mix(fresh_air.opaque(), crack)
  hollow = wall.mix(suction.opaque(), smoothstep(0.14, 0.6, fluids.g) * 0.9)
  wet = water_at(at, total(solids), fluids.r, scene)
  behind = wet + hollow * (1.0 - wet.a)
  if is_mud == 0.0 { return behind }

  // Mud shines where it faces the sky, and is dark along any other edge.
  exposed = 1.0 - total(@solids.sample(uv_of(rough - vec2(0.0, 0.9))))
  edge = smoothstep(0.98, outline, total(solids))
  face = soil_color(at, solids) * (1.0 - edge * 0.4)
    + rgb(0.2, 0.19, 0.17) * smoothstep(0.3, 0.9, exposed)
  lit = face * scene.sunlight() * mix(1.0, 0.42, smoothstep(16.0, 52.0, at.y))
  behind.mix(with_pressure(lit, fluids.g, scene).opaque(), is_mud)
}

// How plainly a point is in a narrow gap beside a boot. The air there is drawn pale, so that the
// player can watch it creep down.
fn Cutaway.crack_at(self, at: Vec2) -> F32 {
  left = @solids.sample(uv_of(at - vec2(2.6, 0.0)))
  right = @solids.sample(uv_of(at + vec2(2.6, 0.0)))
  smoothstep(0.3, 0.95, min(total(left), total(right))) * max(left.a, right.a)
}

// Wherever the mud has gone from the cut, the back of the hole shows.
fn back_wall(at: Vec2, below_lip: F32, scene: Scene) -> Rgba {
  streaks = noise(at * vec2(1.1, 0.15)) * 0.4 + 0.8
  shade = mix(0.75, 0.1, smoothstep(-1.0, 6.0, below_lip)) * streaks
  shine = smoothstep(0.7, 0.1, below_lip) * 0.06
  ((backdrop.wet_mud * shade + shading.gray(shine)) * scene.sunlight()).opaque()
    * scene.coverage(-below_lip)
}

// Rings close in on the low pressure, so it's plain how far through the mud the pull is felt.
fn with_pressure(color: Rgb, drop: F32, scene: Scene) -> Rgb {
  felt = smoothstep(0.03, 0.7, drop)
  rings = smoothstep(0.55, 1.0, sin(drop.sqrt() * 26.0 - scene.time * 5.0))
  color.mix(suction * 0.7, felt * 0.6) + rgb(0.3, 0.2, 0.5) * (rings * felt.sqrt() * 0.4)
}

fn water_at(at: Vec2, solid: F32, free_water: F32, scene: Scene) -> Rgba {
  wavelets = sin(at.x * 0.9 + scene.time * 2.3) * sin(at.x * 0.37 - scene.time * 1.1) * 0.1
  filled = solid + free_water + wavelets
  alpha = scene.coverage(0.55 - filled) * smoothstep(0.03, 0.12, free_water)
  gleam = smoothstep(0.88, 0.6, filled)
  shimmer = noise(at * vec2(0.5, 0.9) + vec2(0.5, -0.3) * scene.time)
  body = water * (0.62 + shimmer * 0.25) * mix(1.0, 0.55, smoothstep(12.0, 26.0, at.y))
  (body.mix(rgb(0.85, 0.97, 1.0), gleam * 0.8) * scene.sunlight()).opaque() * (alpha * 0.88)
}

// Each soil has a grain of its own, so they can be told apart without their colors.
fn soil_color(at: Vec2, solids: Rgba) -> Rgb {
  warp = noise(at * vec2(0.07, 0.16))
  layers = noise(vec2(at.x * 0.04, at.y * 1.3 + warp * 7.0))
  grains = speckle(at * 4.5) - 0.5
  swirls = noise(at * vec2(0.3, 0.55) + warp * 5.0)

  // Squaring the shares keeps the soils distinct where they've been stirred together.
  shares = rgb(solids.r, solids.g, solids.b).map(share => share * share + 0.0001)
  mixed = sand * (0.86 + layers * 0.22 + grains * 0.3) * shares.r
    + ooze * (0.7 + smoothstep(0.3, 0.7, swirls) * 0.5 + grains * 0.08) * shares.g
    + clay * (0.76 + smoothstep(0.35, 0.65, layers) * 0.26 + grains * 0.04) * shares.b
  with_shells(mixed / (shares.r + shares.g + shares.b), at)
}

// Some squares of a coarse grid have a bit of shell in them. Deeper down, more have a pebble.
fn with_shells(soil: Rgb, at: Vec2) -> Rgb {
  (luck, top) = (speckle(at / 5.0), (at.y / 5.0).floor() * 5.0)
  offset = ((at / 5.0).map(fract) - 0.5) * 5.0
    + vec2(fract(luck * 37.0) - 0.5, fract(luck * 91.0) - 0.5) * 2.0
  turned = offset.rotate(shading.direction(luck * 400.0)) / (0.6 + fract(luck * 13.0) * 0.6)
  inside = smoothstep(1.0, 0.88, (turned * vec2(1.0, 1.3)).length())
  if luck < 0.05 and top > terrain.level {
    ribs = sin(turned.x.atan2(turned.y + 1.0) * 14.0)
    return soil.mix(
      shell * (0.68 + ribs * 0.16),
      inside * smoothstep(-0.1, 0.0, turned.y + 0.8 - turned.x.abs() * 0.7),
    )
  }

  pebble = rgb(0.3, 0.25, 0.21) * (0.5 + fract(luck * 53.0) - offset.y * 0.25)
  soil.mix(pebble, if luck > 1.0 - saturate((top - 26.0) / 30.0) * 0.6 { inside } else { 0.0 })
}
