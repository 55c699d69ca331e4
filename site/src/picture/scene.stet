// What every shader needs to know about one frame.
import math { tau }
import shading { Camera2d, Rgb, Vec2, cos, random, rgb, saturate, vec2 }

// The light goes from noon to sunset and back in this many seconds.
const day_seconds: F32 = 330.0

// `pixel` is the size of one, in the world's units. `tide` is the y of the sea's surface, and
// `evening` runs from 0.0 at noon to 1.0 at sunset.
pub data Scene { view: Camera2d, pixel: F32, time: F32, seed: u16, tide: F32, evening: F32 }

pub fn evening_at(time: F32) -> F32 { 0.5 - 0.5 * cos((time / day_seconds + 0.13) * tau) }

pub fn Scene.center(self) -> Vec2 { @view.top_left + @view.size / 2.0 }

// How much of a pixel a shape covers, when the pixel is this far outside its outline.
pub fn Scene.coverage(self, distance: F32) -> F32 { saturate(0.5 - distance / (@pixel * 1.3)) }

pub fn Scene.sunlight(self) -> Rgb { rgb(1.04, 1.02, 0.98).mix(rgb(1.02, 0.8, 0.68), @evening) }

// A random number from 0.0 to 1.0, which is the same all over each unit square.
pub fn speckle(at: Vec2) -> F32 {
  square = at.map(F32.floor) + vec2(5000.0, 5000.0)
  random(square.x.to_int_clamped(0, 30_000) * 30_011 + square.y.to_int_clamped(0, 30_000))
}
