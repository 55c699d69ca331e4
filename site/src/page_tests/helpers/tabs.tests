// Opens the page, and reads what it says.
import test_tabs { BrowserTab, css, open_blank_tab, wait }

// A width and a height, in pixels.
pub type Screen = (Int, Int)

// At the usual size the picture has five pixels to a cell, and its bottom edge is at y = 42.
pub fn open_flat(screen: Screen = (700, 430), is_touch: Bool = false) -> BrowserTab {
  tab = open_blank_tab()
  tab.add_gpu()
  if is_touch { tab.add_touch_screen() }
  tab.resize(screen.0, screen.1)
  tab.visit("/")
  tab.set_gpu_drawing(false)
  tab
}

// Call this on a page that has just been opened or reloaded. At 15 frames a second it would be at
// its limit of ticks in a frame, and fall behind the clock.
pub fn start_hunt(tab: BrowserTab) {
  tab.set_gpu_drawing(false)
  tab.set_frame_rate(20)
  wait(100ms)
  tab.click("Cockles")
}

pub fn restart_hunt(tab: BrowserTab) {
  for _ in 0..2 { tab.click("Cockles") }
}

pub fn hint(tab: BrowserTab) -> List<Text> { tab.texts(css("h2")) }

pub fn title_and_advice(tab: BrowserTab) -> List<Text> { tab.texts(css("h2, h2 + p")) }

// The title and the advice for a boot in sand, in its first eight seconds and after them.
pub const newly_stuck: List<Text> = [
  "Stuck in sand",
  "Drag up and hold. Water seeps in quickly here.",
]

pub const still_stuck: List<Text> = [
  "Stuck in sand",
  "Still stuck? Drag up, and rock from side to side to let air in.",
]

// The pull and the suction.
pub fn gauges(tab: BrowserTab) -> List<Text> { tab.texts(css(".gauge .number")) }

// The way across, the clock and the slips.
pub fn tally(tab: BrowserTab) -> List<Text> { tab.texts(css(".tally span")) }

// A hunt's flat, bucket, best and tide.
pub fn haul(tab: BrowserTab) -> List<Text> { tab.texts(css(".haul > *")) }

pub fn best(tab: BrowserTab) -> Text { haul(tab)[2] }

// What's said of the catch, once a hunt has ended.
pub fn ending(tab: BrowserTab) -> List<Text> { tab.texts(css(".catch")) }

pub fn is_pressed(tab: BrowserTab, button: Str) -> Bool {
  state = tab.attribute(button, "aria-pressed")
  expect state == "true" or state == "false"
  state == "true"
}

pub fn can_undo(tab: BrowserTab) -> Bool { not tab.is_disabled("Undo") }

pub fn is_invited(tab: BrowserTab) -> Bool { tab.is_visible("Press anywhere to take the leg.") }
