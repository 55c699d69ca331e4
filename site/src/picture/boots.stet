// Draws a boot: red rubber, with a white band and a dark sole.
import gpu
import graphics { RenderPass }
import shading { Quad, Rgba, Vec2, exp, fract, noise, rgb, smoothstep, srgb, vec2 }
import ../walk/boot { Pose }
import ./scene { Scene }

const rubber = srgb(0xdc3428)
const band = srgb(0xfff3e0)
const sole = srgb(0x3a2426)
const splashes = srgb(0x59432f)

// `clearness` runs from 0.0 to 1.0, and lets the foot inside show through. `dirt` is how far up the
// boot the mud has come.
pub data BootLook { pose: Pose, clearness: F32 = 0.0, dirt: F32 }

pub fn BootLook.draw(self, edit pass: RenderPass, scene: Scene) {
  pass.draw_quads(
    gpu.Buffer.of([self]),
    :alpha,
    look => look.quad(),
    (pixel, look) => look.color_at(pixel.position_2d(), scene),
  )
}

fn BootLook.quad(self) -> Quad {
  size = vec2(boot.half_length * 2.0, boot.height) + 2.0
  Quad.rectangle(@pose.to_world(vec2(0.0, -boot.height / 2.0)), size, @pose.tilt)
}

fn BootLook.color_at(self, at: Vec2, scene: Scene) -> Rgba {
  local = @pose.to_local(at)
  inset = -boot.distance(local)

  // A small move toward the sun leaves the boot sooner on the side that faces it.
  sunward = boot.distance(local + vec2(0.9, -0.8)) + inset
  gloss = exp(-((inset - 1.3) / 0.4).powi(2)) * smoothstep(0.5, 1.1, sunward)
  var color =
    rubber * (0.78 + sunward * 0.22 * smoothstep(3.5, 0.5, inset)) + rgb(0.5, 0.4, 0.36) * gloss
  color = color.mix(band * 0.9, scene.coverage((local.y + boot.height - 2.0).abs() - 0.55))

  spatter = noise(local * vec2(0.9, 0.45)) * 5.0 + noise(local * 2.4) * 2.0
  color = color.mix(splashes, smoothstep(0.3, -0.3, spatter - local.y - @dirt) * 0.75)
  tread =
    scene.coverage((fract(local.x / 1.75) - 0.5).abs() - 0.14) * scene.coverage(-0.6 - local.y)
  color = color.mix(sole * (1.0 - tread * 0.7), scene.coverage(-1.4 - local.y))
  color = color * (0.35 + 0.65 * scene.coverage(0.22 - inset))

  window = smoothstep(0.7, 1.0, inset) * scene.coverage(local.y + 1.4) * @clearness
  (color * scene.sunlight()).with_alpha(scene.coverage(-inset) * (1.0 - window * 0.78))
}
