// Starting and ending a hunt, and its tide. bests.tests has what becomes of the catch.
import test_tabs { becomes_true, wait }
import ./helpers/moves { lose_boot, press_and_pull, slip }
import ./helpers/tabs {
  ending, haul, hint, is_pressed, open_flat, start_hunt, still_stuck, tally, title_and_advice,
}

with test_tabs

test "Cockles starts a hunt 90 seconds before the tide, as does each new flat until it's off" {
  set_time_limit(40m)
  tab = open_flat()
  tab.set_frame_rate(20)
  wait(20s)
  expect tally(tab)[0] != "0% across" and haul(tab) == []
  expect not is_pressed(tab, "Cockles")

  tab.click("Cockles")
  expect tally(tab) == ["0% across", "0:00", "Slips: 0 of 3"]
  expect haul(tab) == ["Flat 1", "Bucket: 0", "No best", "1:30 to tide"]
  expect is_pressed(tab, "Cockles")
  expect not is_pressed(tab, "Watch")

  wait(89_800ms)
  expect hint(tab) == ["Stuck in sand"] and haul(tab).last() == "0:01 to tide"
  wait(300ms)
  expect hint(tab) == ["The tide is in"] and haul(tab).last() == "Tide is in"
  expect title_and_advice(tab)[1] == "Pull, and rock to let the sea or air under the sole."

  tab.click("New flat")
  expect hint(tab) == ["Stuck in sand"]
    and haul(tab) == ["Flat 2", "Bucket: 0", "No best", "1:30 to tide"]

  tab.click("Watch")
  wait(2s)
  tab.click("Cockles")
  expect haul(tab) == [] and tally(tab)[1] == "0:00"
  expect not is_pressed(tab, "Watch")

  // That was still the second flat.
  tab.click("Cockles")
  expect haul(tab)[0] == "Flat 2"
}

test "turning hunting off keeps the tide as it is, and so does a new flat, but a hunt resets it" {
  set_time_limit(40m)
  tab = open_flat()
  start_hunt(tab)
  wait(100s)
  for button in ["Cockles", "New flat"] {
    tab.click(button)
    expect haul(tab) == [] and tally(tab)[1] == "0:00" and hint(tab) == ["The tide is in"]
  }

  tab.click("Cockles")
  expect haul(tab) == ["Flat 2", "Bucket: 0", "No best", "1:30 to tide"]
  expect hint(tab) == ["Stuck in sand"]
}

test "once the tide has gone out, a hunt counts down to the next, and the boot is still stuck" {
  set_time_limit(40m)
  tab = open_flat()
  start_hunt(tab)
  wait(131_500ms)
  expect tally(tab)[1] == "2:11" and haul(tab).last() == "Tide is in"

  wait(3s)
  expect tally(tab)[1] == "2:14" and haul(tab).last() == "2:36 to tide"
  expect title_and_advice(tab) == still_stuck
}

test "a watcher is given the next hunt 25 seconds after a boot is lost" {
  set_time_limit(40m)
  tab = open_flat()
  start_hunt(tab)
  for _ in 0..2 { slip(tab) }
  press_and_pull(tab, 1.0)
  expect becomes_true(2s, () => hint(tab) == ["The mud has kept a boot"])
  tab.pointer_up()
  tab.click("Watch")
  wait(24s)
  expect hint(tab) == ["The mud has kept a boot"]

  wait(2s)
  expect haul(tab)[0] == "Flat 2" and tally(tab)[2] == "Slips: 0 of 3" and is_pressed(tab, "Watch")
  expect ending(tab) == []
}

test "without Watch a lost boot stays, and turning it on later starts the next hunt at once" {
  set_time_limit(40m)
  tab = open_flat()
  start_hunt(tab)
  lose_boot(tab)
  wait(1m)
  expect haul(tab)[0] == "Flat 1" and hint(tab) == ["The mud has kept a boot"]

  tab.click("Watch")
  wait(100ms)
  expect haul(tab)[0] == "Flat 2" and hint(tab) == ["Stuck in sand"]
}
