// Plays the page by the pointer, at the size that `open_flat` usually gives it.
import test_tabs { BrowserTab, becomes_true, css, wait }
import ./tabs { ending, hint, open_flat }

// Moves the pointer to where it pulls by `share` of the hardest pull, and leans from -1.0 to 1.0.
pub fn drag_to(tab: BrowserTab, share: F64, lean: F64 = 0.0) {
  tab.point_at(css("canvas"), 500.0 + lean * 45.0, 300.0 - share * 130.0)
}

pub fn press_and_pull(tab: BrowserTab, share: F64) {
  drag_to(tab, 0.0)
  tab.pointer_down()
  drag_to(tab, share)
}

pub fn touch_and_pull(tab: BrowserTab, finger: Int, share: F64) {
  x = 400.0 + F64(finger) * 50.0
  tab.finger_down(css("canvas"), x, 300.0, finger: finger)
  tab.finger_move(css("canvas"), x, 300.0 - share * 130.0, finger: finger)
}

// Calls `lean` with -1.0 and 1.0 in turn, once in each `side`. Returns the last two hints that the
// page has given when the boot comes free or the time is up.
pub fn hints_while_rocking(
  tab: BrowserTab,
  side: Duration,
  limit: Duration,
  lean: fn(F64) -> (),
) -> List<Text> {
  var hints = hint(tab) + hint(tab)
  for k in 0..limit.ms() / side.ms() {
    lean(if k % 2 == 0 { -1.0 } else { 1.0 })
    for _ in 0..4 {
      wait(side / 4)
      if hint(tab) != [hints[1]] { hints = [hints[1]] + hint(tab) }
      if hints[1] == "Free!" { return hints }
    }
  }

  hints
}

// Takes hold of a stuck boot, and keeps hold once it's in the air. Each wait is slow to test, so
// this only looks once a stroke, where `hints_while_rocking` looks four times.
pub fn rock_free(tab: BrowserTab) {
  press_and_pull(tab, 0.0)
  var strokes = 0
  while hint(tab) != ["Free!"] {
    drag_to(tab, 0.48, lean: if strokes % 2 == 0 { -1.0 } else { 1.0 })
    wait(150ms)
    strokes += 1
    expect strokes < 200
  }
}

// Aims the held boot, lets go, and waits until it has landed.
pub fn take_step(tab: BrowserTab, lean: F64) {
  drag_to(tab, 0.0, lean: lean)
  wait(100ms)
  tab.pointer_up()
  expect becomes_true(5s, () => hint(tab) != ["Free!"])
}

// Frees the first boot and steps, so that the second is held.
pub fn open_in_clay() -> BrowserTab {
  tab = open_flat()
  press_and_pull(tab, 0.65)
  expect becomes_true(8s, () => hint(tab) == ["Free!"])
  tab.pointer_up()
  expect becomes_true(4s, () => hint(tab) == ["Stuck in clay"])
  tab
}

// Takes seven middle strides on flat 1, to a boot that a steady pull is slow to free from sand.
pub fn walk_to_slow_sand(tab: BrowserTab) {
  for _ in 0..7 {
    rock_free(tab)
    take_step(tab, 0.0)
  }
}

// Pulls the foot out, and lets go for long enough to put it back.
pub fn slip(tab: BrowserTab) {
  press_and_pull(tab, 1.0)
  wait(1s)
  tab.pointer_up()
  wait(2s)
}

pub fn lose_boot(tab: BrowserTab) {
  for _ in 0..3 { slip(tab) }
}

fn has_cockle_to_draw(tab: BrowserTab) -> Bool { tab.count(css(".need")) == 1 }

// Draws up the held boot's cockle by short pulls over the grip, and lets go.
pub fn draw_up(tab: BrowserTab) {
  press_and_pull(tab, 0.0)
  for _ in 0..6 {
    for share in [0.83, 0.6] {
      drag_to(tab, share)
      wait(800ms)
      if not has_cockle_to_draw(tab) { return tab.pointer_up() }
    }
  }

  panic("the cockle didn't come up")
}

// Crosses by the longest strides. On the first flat those reach cockles worth 3, 1, 1, 3 and 1, and
// it draws up those whose positions in that list are `wanted`. Returns what's said of the catch.
pub fn bring_home(tab: BrowserTab, wanted: [Int]) -> List<Text> {
  var reached = 0
  while hint(tab) != ["Across, with both boots!"] {
    expect ending(tab) == []
    if has_cockle_to_draw(tab) {
      if wanted.has(reached) { draw_up(tab) }
      reached += 1
    }

    rock_free(tab)
    take_step(tab, 1.0)
  }

  ending(tab)
}

// Waits for the watched walker to get across. It looks seldom, since each look is slow to test.
pub fn watch_to_the_end(tab: BrowserTab, limit: Duration) {
  for _ in 0..limit.ms() / 3000 {
    wait(3s)
    if hint(tab) == ["Across, with both boots!"] { return }
  }

  panic("the walker didn't get across")
}
