// A plain crossing: its hints and gauges, slips, Watch, and the GPU that it needs.
import test_tabs { becomes_true, css, open_blank_tab, wait }
import ./helpers/colors { color_at, draw, is_red }
import ./helpers/moves {
  drag_to, hints_while_rocking, open_in_clay, press_and_pull, take_step, walk_to_slow_sand,
  watch_to_the_end,
}
import ./helpers/tabs {
  gauges, hint, is_invited, is_pressed, newly_stuck, open_flat, restart_hunt, start_hunt,
  still_stuck, tally, title_and_advice,
}

with test_tabs

test "the first two boots come free as README.md says" {
  set_time_limit(40m)
  tab = open_flat()
  tab.set_frame_rate(20)
  press_and_pull(tab, 0.65)
  wait(1s)
  expect hint(tab) == ["Stuck in sand"] and gauges(tab)[0] == "65"
  expect tab.texts(css(".grip")) == ["grip 72"]
  expect becomes_true(5s, () => hint(tab) == ["Free!"])

  take_step(tab, 0.0)
  expect hint(tab) == ["Stuck in clay"] and tally(tab)[0] == "10% across"

  // A boot's length is about one and a half times the widest lean.
  press_and_pull(tab, 0.65)
  hints = hints_while_rocking(tab, 400ms, 10s, way => drag_to(tab, 0.65, lean: way * 1.5))
  expect hints == ["Air is in!", "Free!"]

  take_step(tab, 0.0)
  expect hint(tab) == ["Stuck in ooze"]
}

test "the gauges follow a pull, and the boot comes out of the sand and lands ahead" {
  set_time_limit(12m)
  tab = open_flat()
  tab.set_frame_rate(15)
  expect hint(tab) == ["Stuck in sand"] and gauges(tab) == ["0", "0"]
  expect tally(tab) == ["0% across", "0:00", "Slips: 0 of 3"]
  expect is_invited(tab)

  press_and_pull(tab, 0.7)
  wait(1s)
  expect not is_invited(tab)
  expect gauges(tab)[0] == "70" and 50 < (gauges(tab)[1].to_int() else 0) < 62
  expect becomes_true(8s, () => hint(tab) == ["Free!"])
  expect gauges(tab) == ["0", "0"]

  tab.pointer_up()
  expect becomes_true(4s, () => hint(tab) == ["Stuck in clay"])
  expect tally(tab)[0] == "10% across"
}

test "holding the up arrow pulls the foot out, and three slips lose the boot" {
  set_time_limit(12m)
  tab = open_flat()
  tab.set_frame_rate(15)
  for slips in 1..=2 {
    tab.key_down("up")
    expect becomes_true(3s, () => hint(tab) == ["Your heel is slipping!"])
    expect becomes_true(2s, () => hint(tab) == ["Your foot came out!"])
    expect tally(tab)[2] == "Slips: {slips} of 3"
    tab.key_up("up")
    expect becomes_true(3s, () => hint(tab) == ["Stuck in sand"])
    expect tab.texts(css(".grip")) == ["grip {72 - 8 * slips}"]
  }

  press_and_pull(tab, 1.0)
  expect becomes_true(2s, () => hint(tab) == ["The mud has kept a boot"])
  tab.pointer_up()
  tab.click("New flat")
  expect hint(tab) == ["Stuck in sand"] and tally(tab)[2] == "Slips: 0 of 3"
}

test "letting go of a hard pull brings its gauge within the grip at once, and saves the foot" {
  set_time_limit(12m)
  tab = open_flat()
  press_and_pull(tab, 1.0)
  wait(550ms)
  expect hint(tab) == ["Your heel is slipping!"] and gauges(tab)[0] == "100"

  tab.pointer_up()
  wait(50ms)
  expect gauges(tab)[0] == "72"
  wait(1500ms)
  expect hint(tab) == ["Stuck in sand"] and tally(tab)[2] == "Slips: 0 of 3"
}

test "rocking by the pointer lets air in and frees a boot from clay, quickly or at an easy pace" {
  set_time_limit(12m)
  (side, limit) = each((250ms, 15s), (400ms, 6s))
  tab = open_in_clay()
  press_and_pull(tab, 0.65)
  hints = hints_while_rocking(tab, side, limit, way => drag_to(tab, 0.65, lean: way))
  expect hints == ["Air is in!", "Free!"] and tally(tab)[2] == "Slips: 0 of 3"
}

test "quick rocking by the arrow keys frees a boot from clay" {
  set_time_limit(12m)
  tab = open_in_clay()
  tab.key_down("up")
  wait(910ms)
  expect 58 <= (gauges(tab)[0].to_int() else 0) <= 62
  var held = "up"
  hints = hints_while_rocking(tab, 167ms, 15s, way => {
    tab.key_up(held)
    held = if way < 0.0 { "left" } else { "right" }
    tab.key_down(held)
  })

  expect hints == ["Air is in!", "Free!"] and tally(tab)[2] == "Slips: 0 of 3"
}

test "a boot that's slow to leave the sand is told to rock after eight seconds, and that frees it" {
  set_time_limit(40m)
  tab = open_flat()
  start_hunt(tab)
  always(
    () => not tab.has_text(css("h2 + p"), "Still stuck?"),
    () => {
      press_and_pull(tab, 0.56)
      expect becomes_true(7900ms, () => hint(tab) == ["Free!"])
      tab.pointer_up()
    },
  )

  restart_hunt(tab)
  walk_to_slow_sand(tab)

  press_and_pull(tab, 0.56)
  wait(7s)
  expect title_and_advice(tab) == newly_stuck
  wait(2s)
  expect title_and_advice(tab) == still_stuck
  expect hints_while_rocking(tab, 300ms, 10s, way => drag_to(tab, 0.56, lean: way))[1] == "Free!"
}

test "the walker pulls alone while watched, and stops when the player says so" {
  set_time_limit(12m)
  tab = open_flat()
  wait(1500ms)
  expect is_pressed(tab, "Watch") and gauges(tab)[0] != "0"
  tab.click("Watch")
  wait(100ms)
  expect not is_pressed(tab, "Watch") and gauges(tab)[0] == "0"
}

test "the walker takes over after a slip, puts the foot back and gets across" {
  set_time_limit(40m)
  tab = open_flat()
  tab.set_frame_rate(20)
  press_and_pull(tab, 1.0)
  expect becomes_true(2s, () => hint(tab) == ["Your foot came out!"])
  tab.pointer_up()
  tab.click("Watch")
  wait(3s)
  expect hint(tab) != ["Your foot came out!"] and tab.texts(css(".grip")) == ["grip 64"]

  watch_to_the_end(tab, 117s)
  expect tally(tab)[2] == "Slips: 1 of 3"
}

test "a browser with no GPU is told so" {
  tab = open_blank_tab()
  tab.visit("/")
  expect becomes_true(1s, () => tab.is_visible("This page needs WebGPU."))
}

test "the crossing goes on after the GPU is lost" {
  set_time_limit(12m)
  tab = open_flat()
  tab.click("Watch")
  wait(1200ms)
  tab.lose_gpu(missing_for: 1s)
  wait(2500ms)
  draw(tab)
  expect is_red(color_at(tab, 64.0, 12.0)) and tally(tab)[1] == "0:01"
}
