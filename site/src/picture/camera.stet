// Follows the walker, and draws back at the end to show the row of holes.
import shading { Camera2d, mix, vec2 }
import ../walk/crossing { Crossing }

// The least that's shown, in the world's units, however the window is shaped.
const close_height: F32 = 86.0
const close_width: F32 = 68.0
const whole_flat: F32 = 320.0

// `x` is the middle of the picture, and `width` is the least width that it shows. It looks up by
// `lift` when the walker is on high ground.
pub data Camera { x: F32, width: F32, lift: F32 = 0.0 }

pub fn Camera.on(crossing: Crossing) -> Camera {
  if crossing.phase == :across { return Camera { x: 183.0, width: whole_flat } }
  Camera {
    x: mix(crossing.held.pose.at.x, crossing.other.pose.at.x, 0.45),
    width: close_width,
    lift: max(17.0 - crossing.other.pose.at.y, 0.0),
  }
}

pub fn Camera.follow(edit self, crossing: Crossing) {
  goal = Camera.on(crossing)
  ease: F32 = if crossing.is_over() { 0.012 } else { 0.035 }
  @x = mix(@x, goal.x, ease)
  @width = mix(@width, goal.width, ease)
  @lift = mix(@lift, goal.lift, ease)
}

// The size of a pixel in the world's units, in a window of this size, before the camera draws back.
pub fn close_scale(width: F32, height: F32) -> F32 {
  max(close_height / max(height, 1.0), close_width / max(width, 1.0))
}

// `aspect` is the window's width over its height. Any room to spare goes mostly to the sky.
pub fn Camera.view(self, aspect: F32) -> Camera2d {
  height = max(close_height, @width / aspect)
  bottom = 42.0 - @lift + (height - close_height) * 0.27
  size = vec2(height * aspect, height)
  Camera2d { top_left: vec2(@x - size.x / 2.0, bottom - height), size }
}
