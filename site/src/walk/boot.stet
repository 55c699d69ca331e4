// The shape of a boot, and where it is. The mud and the picture both go by this outline.
import shading { Vec2, direction, mix, saturate, vec2 }
import ../flat/grid { Place }

// In a boot's own coordinates, the middle of the sole is (0, 0) and the toe points to the right.
pub const half_length: F32 = 7.0
pub const height: F32 = 16.0
pub const toe_height: F32 = 5.0
pub const shaft_middle: F32 = -3.0
pub const shaft_radius: F32 = 4.0

// A boot rocks about a point this far below its sole, so a crack opens from the top down.
const pivot_depth: F32 = 1.0

// `at` is where the middle of the sole would be if the boot were upright. A positive `tilt` leans
// it forward, in radians.
pub data Pose { at: Vec2, tilt: F32 = 0.0 }

pub fn Pose.to_world(self, local: Vec2) -> Vec2 {
  pivot = vec2(0.0, pivot_depth)
  @at + pivot + (local - pivot).rotate(direction(@tilt))
}

pub fn Pose.to_local(self, point: Vec2) -> Vec2 {
  pivot = vec2(0.0, pivot_depth)
  pivot + (point - @at - pivot).rotate(direction(-@tilt))
}

// The direction from the sole to the cuff.
pub fn Pose.up(self) -> Vec2 { vec2(0.0, -1.0).rotate(direction(@tilt)) }

// The cells that the underside of the sole is in, and those just below them.
pub fn Pose.sole(self) -> List<Place> {
  List.filled_by(
    28,
    k => grid.place_at(@to_world(vec2(F32(k / 2) + 0.5 - half_length, F32(k % 2)))),
  )
}

// How far a point in the boot's own coordinates is from its outline. It's negative inside.
pub fn distance(local: Vec2) -> F32 {
  shaft = to_box(local - vec2(shaft_middle, -height / 2.0), vec2(shaft_radius, height / 2.0), 0.5)

  // The foot slopes down to a round toe, and reaches below the sole so that it can be cut off flat.
  slope = max(half_length - 2.0 - local.x, 0.0) * 0.2
  foot = to_box(local + vec2(-2.0, slope), vec2(half_length - 2.0, toe_height), 3.4)
  max(smooth_min(shaft, foot, 2.5), local.y)
}

fn to_box(offset: Vec2, half_size: Vec2, rounding: F32) -> F32 {
  past = offset.abs() - half_size + rounding
  past.max(Vec2.zero()).length() + min(max(past.x, past.y), 0.0) - rounding
}

// Joins two outlines with a curve in the corner between them.
fn smooth_min(a: F32, b: F32, radius: F32) -> F32 {
  share = saturate(0.5 + 0.5 * (b - a) / radius)
  mix(b, a, share) - radius * share * (1.0 - share)
}
