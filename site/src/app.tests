import test_tabs { BrowserTab, TestColor, css, open_blank_tab, wait }

with test_tabs

// At this size the picture has five pixels to a cell, and its bottom edge is at y = 42.
fn open_flat() -> BrowserTab {
  tab = open_blank_tab()
  tab.add_gpu()
  tab.resize(700, 430)
  tab.visit("/")
  tab.set_gpu_drawing(false)
  tab
}

// Drawing is slow without a real GPU, so it's only turned on for a moment before each look.
fn draw(tab: BrowserTab) {
  tab.set_gpu_drawing(true)
  wait(40ms)
  tab.set_gpu_drawing(false)
}

// The color at a point of the world, while the camera is on the walker's first two boots.
fn color_at(tab: BrowserTab, x: F64, y: F64) -> TestColor {
  tab.color_at(css("canvas"), 350.0 + (x - 53.25) * 5.0, 430.0 + (y - 42.0) * 5.0)
}

// Takes hold of the first leg, and drags it up by some share of the hardest pull.
fn pull(tab: BrowserTab, share: F64) {
  tab.point_at(css("canvas"), 500.0, 300.0)
  tab.pointer_down()
  tab.point_at(css("canvas"), 500.0, 300.0 - share * 130.0)
}

fn is_violet(color: TestColor) -> Bool { color.b > color.g + 35 and color.r > color.g + 15 }

fn is_water(color: TestColor) -> Bool { color.b > color.r + 45 and color.g > color.r + 25 }

fn is_red(color: TestColor) -> Bool { color.r > 150 and color.g < 90 and color.b < 90 }

test "the first screen has a sky, each of the soils, and two boots in the mud" {
  tab = open_flat()
  draw(tab)
  (sky, sand) = (color_at(tab, 0.0, -42.0), color_at(tab, 25.0, 25.0))
  (clay, ooze) = (color_at(tab, 65.0, 26.0), color_at(tab, 93.0, 25.0))
  expect sky.b > 190 and sky.b >= sky.r
  expect sand.r > 150 and sand.r > sand.g > sand.b + 25
  expect 95 < clay.r <= clay.b + 5 < 170
  expect ooze.b < ooze.g < ooze.r < 115
  expect is_red(color_at(tab, 39.0, 12.0)) and is_red(color_at(tab, 64.0, 12.0))
  expect not is_red(color_at(tab, 52.0, 12.0))
}

test "the walker stands in the boots, in a yellow coat and blue trousers" {
  tab = open_flat()
  draw(tab)
  (coat, face) = (color_at(tab, 52.5, -11.0), color_at(tab, 50.0, -26.5))
  expect coat.r > 210 and coat.g > 160 and coat.b < 70
  expect face.r > 200 and face.r > face.g > face.b > 90
  for x in [41.0, 62.0] {
    trousers = color_at(tab, x, -3.0)
    expect trousers.r < 60 and trousers.b > trousers.r + 35
  }
}

test "a pull shows as a band on the leg and low pressure in the sand, and water fills the hollow" {
  tab = open_flat()
  draw(tab)
  expect is_red(color_at(tab, 42.0, 17.0)) and not is_violet(color_at(tab, 42.0, 21.0))

  pull(tab, 0.7)
  wait(2s)
  draw(tab)
  expect is_water(color_at(tab, 42.0, 18.8))
  expect is_violet(color_at(tab, 42.0, 21.0)) and not is_violet(color_at(tab, 42.0, 35.0))
  band = color_at(tab, 39.0, -12.0)
  expect band.r > 230 and band.r > band.g > band.b
}
