// Starting and ending a hunt, and its tide. bests.tests has what becomes of the catch.
import test_tabs { wait }
import ./helpers/tabs { haul, hint, is_pressed, open_flat, tally, title_and_advice }

with test_tabs

test "Cockles starts a hunt 90 seconds before the tide, as does each new flat until it's off" {
  set_time_limit(10m)
  tab = open_flat()

  // At 15 frames a second the page is at its limit of steps in a frame, and falls behind the clock.
  tab.set_frame_rate(20)
  wait(20s)
  expect tally(tab)[0] != "0% across" and haul(tab) == []
  expect not is_pressed(tab, "Cockles")

  tab.click("Cockles")
  expect tally(tab) == ["0% across", "0:00", "Slips: 0 of 3"]
  expect haul(tab) == ["Flat 1", "Bucket: 0", "No best", "1:30 to tide"]
  expect is_pressed(tab, "Cockles")
  expect not is_pressed(tab, "Watch")

  wait(89_800ms)
  expect hint(tab) == ["Stuck in sand"] and haul(tab).last() == "0:01 to tide"
  wait(300ms)
  expect hint(tab) == ["The tide is in"] and haul(tab).last() == "Tide is in"
  expect title_and_advice(tab)[1] == "Pull, and rock to let the sea or air under the sole."

  tab.click("New flat")
  expect hint(tab) == ["Stuck in sand"]
    and haul(tab) == ["Flat 2", "Bucket: 0", "No best", "1:30 to tide"]

  tab.click("Watch")
  wait(2s)
  tab.click("Cockles")
  expect haul(tab) == [] and tally(tab)[1] == "0:00"
  expect not is_pressed(tab, "Watch")

  // That was still the second flat.
  tab.click("Cockles")
  expect haul(tab)[0] == "Flat 2"
}
