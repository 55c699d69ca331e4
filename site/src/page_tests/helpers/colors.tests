// Looks at the picture, and tells what a color belongs to.
import test_tabs { BrowserTab, TestColor, css, wait }

// Drawing is slow without a real GPU, so it's only turned on for a moment before each look.
pub fn draw(tab: BrowserTab, time: Duration = 70ms) {
  tab.set_gpu_drawing(true)
  wait(time)
  tab.set_gpu_drawing(false)
}

// The color at a point of the world, while the camera is on the walker's first two boots.
pub fn color_at(tab: BrowserTab, x: F64, y: F64) -> TestColor {
  tab.color_at(css("canvas"), 350.0 + (x - 53.25) * 5.0, 430.0 + (y - 42.0) * 5.0)
}

// Whether any of the colors in a box of the world passes a test. It's for things that move about.
pub fn any_color(
  tab: BrowserTab,
  x: F64,
  y: F64,
  width: F64,
  height: F64,
  passes: fn(TestColor) -> Bool,
) -> Bool {
  for k in 0..150 {
    (across, down) = ((F64(k) * 0.618) % 1.0, F64(k) / 150.0)
    if passes(color_at(tab, x + across * width, y + down * height)) { return true }
  }

  false
}

// The color at a point of the world, once the camera has drawn back to show the whole flat.
pub fn color_from_afar(tab: BrowserTab, x: F64, y: F64) -> TestColor {
  scale = 700.0 / 320.0
  tab.color_at(css("canvas"), 350.0 + (x - 183.0) * scale, 430.0 + (y - 71.85) * scale)
}

// How many separate stretches along a row of the cut have a color that passes a test.
pub fn stretches(tab: BrowserTab, y: F64, passes: fn(TestColor) -> Bool) -> Int {
  row = List.filled_by(80, k => passes(color_from_afar(tab, 30.0 + F64(k) * 3.0, y)))
  List.filled_by(79, k => row[k + 1] and not row[k]).count(is_start => is_start)
}

pub fn is_red(color: TestColor) -> Bool { color.r > 150 and color.g < 90 and color.b < 90 }

pub fn is_green_stripe(color: TestColor) -> Bool {
  color.r < 50 and color.g > 120 and color.g > color.b
}

pub fn is_violet(color: TestColor) -> Bool { color.b > color.g + 35 and color.r > color.g + 15 }

pub fn is_water(color: TestColor) -> Bool { color.b > color.r + 45 and color.g > color.r + 25 }

pub fn is_air(color: TestColor) -> Bool {
  color.r > 160 and color.b > 225 and color.b > color.r + 20
}

pub fn is_dark(color: TestColor) -> Bool { color.r + color.g + color.b < 150 }

pub fn is_pink(color: TestColor) -> Bool { color.r > 200 and color.r - 50 > color.b > color.g + 5 }

// The coat is yellower than this.
pub fn is_gold(color: TestColor) -> Bool {
  color.r > 200 and 110 < color.g < color.r * 68 / 100 and color.b < 50
}

pub fn is_glow(color: TestColor) -> Bool { color.r > 235 and color.g > 225 and color.b > 140 }

pub fn is_bucket(color: TestColor) -> Bool {
  color.r < 60 and 115 < color.g < color.b and color.b > 165
}
