// Undo's button and key. ../undo.tests has what it puts back.
import test_tabs { BrowserTab, becomes_true, css, wait }
import ./helpers/moves {
  drag_to, draw_up, open_in_clay, press_and_pull, rock_free, take_step, touch_and_pull,
  walk_to_slow_sand,
}
import ./helpers/tabs {
  can_undo, ending, haul, hint, is_pressed, newly_stuck, open_flat, start_hunt, still_stuck, tally,
  title_and_advice,
}

with test_tabs

fn seconds(tab: BrowserTab) -> Int {
  tally(tab)[1].strip_prefix("0:")?.to_int() else panic("it's still the first minute")
}

test "Undo can't be pressed until a boot starts down, nor on a new flat" {
  set_time_limit(12m)
  tab = open_flat()
  start_hunt(tab)
  wait(2s)
  tab.press("backspace")
  expect not can_undo(tab) and hint(tab) == ["Stuck in sand"] and tally(tab)[1] == "0:02"

  rock_free(tab)
  wait(2s)
  before = tally(tab)
  tab.press("backspace")
  expect not can_undo(tab) and tally(tab) == before

  tab.pointer_up()
  wait(100ms)
  expect can_undo(tab) and hint(tab) == ["Free!"]
  tab.click(each("New flat", "Cockles"))
  expect not can_undo(tab)
}

test "a step that's a little short can be taken again, to reach a large cockle" {
  set_time_limit(12m)
  (is_undone, expected) = each((false, "A small cockle!"), (true, "A large cockle!"))
  tab = open_flat()
  start_hunt(tab)
  rock_free(tab)
  take_step(tab, -1.0)
  if is_undone {
    tab.click("Undo")
    expect hint(tab) == ["Free!"]
    press_and_pull(tab, 0.0)
    take_step(tab, 0.0)
  }

  rock_free(tab)
  take_step(tab, 0.0)
  expect hint(tab) == [expected]
}

test "Backspace puts the clock and the tide back" {
  set_time_limit(12m)
  tab = open_flat()
  start_hunt(tab)
  rock_free(tab)

  // With one tick to a frame, this reads the page in the very tick in which the boot starts down.
  tab.set_frame_rate(60)
  wait(1s)
  tab.pointer_up()
  for _ in 0..20 {
    if not can_undo(tab) { wait(10ms) }
  }

  noted = tally(tab) + haul(tab)
  tab.set_frame_rate(20)
  expect becomes_true(4s, () => hint(tab) == ["Stuck in clay"])
  press_and_pull(tab, 0.6)
  wait(5s)
  tab.pointer_up()
  expect hint(tab) == ["Stuck in clay"] and tally(tab) + haul(tab) != noted

  tab.press("backspace")
  expect hint(tab) == ["Free!"] and tally(tab) + haul(tab) == noted
}

test "an undone boot hangs until it's held, and each step after that can be undone too" {
  set_time_limit(12m)
  tab = open_in_clay()
  tab.set_frame_rate(20)
  tab.click("Undo")
  undone_at = seconds(tab)
  wait(10s)
  expect hint(tab) == ["Free!"] and not can_undo(tab) and seconds(tab) == undone_at + 10

  // The button has the focus as it's disabled, and the arrows still have to be heard.
  for arrow in [some("left"), none, some("right")] {
    if arrow is some(key) { tab.key_down(key) } else { press_and_pull(tab, 0.0) }
    wait(1s)
    expect hint(tab) == ["Free!"] and not can_undo(tab)
    if arrow is some(key) { tab.key_up(key) } else { tab.pointer_up() }
    expect becomes_true(4s, () => hint(tab) == ["Stuck in clay"])
    if arrow is none { tab.press("backspace") } else { tab.click("Undo") }
    expect hint(tab) == ["Free!"] and not can_undo(tab)
  }

  press_and_pull(tab, 0.0)
  take_step(tab, 0.0)
  expect can_undo(tab)
  rock_free(tab)
  wait(1s)
  expect not can_undo(tab)
}

test "a leg that's held through an Undo steers the boot at once, and lands it when it's let go" {
  set_time_limit(12m)
  by_arrow = each(false, true)
  tab = open_in_clay()
  if by_arrow {
    tab.key_down("right")
    tab.click("Undo")
  } else {
    press_and_pull(tab, 0.0)
    drag_to(tab, 0.0, lean: 1.0)
    tab.press("backspace")
  }

  // The middle stride had got 10% of the way.
  wait(2s)
  expect hint(tab) == ["Free!"] and tally(tab)[0] == "11% across" and not can_undo(tab)
  if by_arrow { tab.key_up("right") } else { tab.pointer_up() }
  expect becomes_true(4s, () => hint(tab) == ["Stuck in clay"])
}

test "a second finger can press Undo while the first holds the leg, unless it slides off" {
  set_time_limit(12m)
  tab = open_in_clay()
  touch_and_pull(tab, 1, 0.0)
  for (y, expected) in [(150.0, "Stuck in clay"), (10.0, "Free!")] {
    tab.finger_down("Undo", 10.0, 10.0, finger: 2)
    tab.finger_move("Undo", 10.0, y, finger: 2)
    tab.finger_up(finger: 2)
    wait(1s)
    expect hint(tab) == [expected]
  }

  tab.finger_up(finger: 1)
  expect becomes_true(4s, () => hint(tab) == ["Stuck in clay"])
}

test "the briefest hold lands a hanging boot, but not one that ended before the Undo" {
  set_time_limit(12m)
  tab = open_in_clay()
  tab.set_frame_rate(20)
  for key in ["left", "backspace"] { tab.press(key) }
  wait(2s)
  expect hint(tab) == ["Free!"]

  tab.tap(css("canvas"))
  expect becomes_true(4s, () => hint(tab) == ["Stuck in clay"])
  for key in ["backspace", "left"] { tab.press(key) }
  expect becomes_true(4s, () => hint(tab) == ["Stuck in clay"])

  press_and_pull(tab, 0.0)
  wait(100ms)
  tab.press("backspace")
  tab.pointer_up()
  expect hint(tab) == ["Free!"]
  expect becomes_true(4s, () => hint(tab) == ["Stuck in clay"])
}

test "a hunt with an undone step keeps its bucket, and counts" {
  set_time_limit(40m)
  tab = open_flat()
  start_hunt(tab)
  for _ in 0..2 {
    rock_free(tab)
    take_step(tab, 0.0)
  }

  expect hint(tab) == ["A large cockle!"]
  draw_up(tab)
  rock_free(tab)
  always(
    () => haul(tab)[1] == "Bucket: 3",
    () => {
      take_step(tab, 0.0)
      tab.click("Undo")
      press_and_pull(tab, 0.0)
      take_step(tab, 0.0)
    },
  )

  while hint(tab) != ["Across, with both boots!"] {
    rock_free(tab)
    take_step(tab, 0.0)
  }

  expect ending(tab) == ["Catch: 3. A new best!"] and not can_undo(tab)
}

test "Undo turns Watch off, and Watch then takes the step and goes on across" {
  set_time_limit(40m)
  tab = open_flat()
  tab.set_frame_rate(20)

  // With nothing to undo, the key leaves the walker alone.
  tab.press("backspace")
  expect becomes_true(15s, () => hint(tab) == ["Stuck in clay"])
  tab.press("backspace")
  wait(3s)
  expect not is_pressed(tab, "Watch") and hint(tab) == ["Free!"]

  tab.click("Watch")
  expect becomes_true(4s, () => hint(tab) == ["Stuck in clay"])
  expect becomes_true(2m, () => hint(tab) == ["Across, with both boots!"])
}

test "a step that's undone and taken again has its own eight seconds in sand" {
  set_time_limit(40m)
  tab = open_flat()
  start_hunt(tab)
  walk_to_slow_sand(tab)
  wait(9s)
  expect title_and_advice(tab) == still_stuck

  tab.click("Undo")
  wait(10s)
  press_and_pull(tab, 0.0)
  take_step(tab, 0.0)
  wait(7s)
  expect title_and_advice(tab) == newly_stuck
  wait(2s)
  expect title_and_advice(tab) == still_stuck
}
