// A line with round ends, whose width may change along it. The walker, the birds, the drops and all
// the other small things are made of these.
import gpu
import graphics { RenderPass }
import shading { Quad, Rgb, Rgba, Vec2, fract, mix, saturate, srgb, white }
import ./scene { Scene }

// A stroke with a `hem` is cut off square at its `to` end.
pub type Style = plain | shaded | striped | hem

pub data Stroke {
  from: Vec2,
  to: Vec2,
  radius: F32,
  end_radius: F32,
  color: Rgb,
  alpha: F32 = 1.0,
  style: Style = :plain,
}

const ink = srgb(0x33242a)
const ink_width: F32 = 0.24

pub fn line(from: Vec2, to: Vec2, radius: F32, color: Rgb, alpha: F32 = 1.0) -> Stroke {
  Stroke { from, to, radius, end_radius: radius, color, alpha }
}

pub fn dot(at: Vec2, radius: F32, color: Rgb, alpha: F32 = 1.0) -> Stroke {
  line(at, at, radius, color, alpha: alpha)
}

pub fn taper(
  from: Vec2,
  to: Vec2,
  radius: F32,
  end_radius: F32,
  color: Rgb,
  style: Style = :shaded,
) -> Stroke {
  Stroke { from, to, radius, end_radius, color, style }
}

// The same strokes, with one line of ink around them all.
pub fn outlined(strokes: [Stroke]) -> List<Stroke> {
  inked = strokes.map(stroke => {
    past_hem = stroke.heading() * if stroke.style == :hem { ink_width } else { 0.0 }
    Stroke {
      ..stroke,
      to: stroke.to + past_hem,
      radius: stroke.radius + ink_width,
      end_radius: stroke.end_radius + ink_width,
      color: ink,
      style: if stroke.style == :hem { :hem } else { :plain },
    }
  })

  inked + strokes
}

pub fn draw(edit pass: RenderPass, strokes: [Stroke], scene: Scene) {
  pass.draw_quads(
    gpu.Buffer.of(strokes),
    :alpha,
    stroke => stroke.quad(scene),
    (pixel, stroke) => stroke.color_at(pixel.position_2d(), scene),
  )
}

// A dot has no direction of its own, so it's given one.
fn Stroke.heading(self) -> Vec2 { (@to - @from + shading.vec2(0.0, 0.001)).normalize_or_zero() }

fn Stroke.quad(self, scene: Scene) -> Quad {
  reach = max(@radius, @end_radius) + scene.pixel * 2.0
  across = (@to - @from) / 2.0 + @heading() * reach
  Quad { center: @from.mix(@to, 0.5), across, down: @heading().perpendicular() * reach }
}

fn Stroke.color_at(self, at: Vec2, scene: Scene) -> Rgba {
  (along, length) = ((at - @from).dot(@heading()), (@to - @from).length())
  share = saturate(along / max(length, 0.001))
  radius = mix(@radius, @end_radius, share)
  round = (at - @from.mix(@to, share)).length() - radius
  outside = if @style == :hem { max(round, along - length) } else { round }

  // The sun is up and to the right. Only the distance across counts, so joints don't show.
  normal = @heading().perpendicular()
  sunward = (at - @from).dot(normal) / max(radius, 0.01) * normal.dot(shading.vec2(0.8, -0.6))
  light = if @style == :plain {
    1.0
  } else {
    0.72 + 0.28 * shading.smoothstep(-0.75, -0.2, sunward)
  }

  stripe = scene.coverage(((fract(along / 2.4) - 0.5).abs() - 0.25) * 2.4)
  color = @color.mix(white * 0.9, if @style == :striped { stripe } else { 0.0 })
  (color * scene.sunlight() * light).with_alpha(scene.coverage(outside) * @alpha)
}
