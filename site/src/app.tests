import json
import random
import test_tabs { BrowserTab, becomes_true, css, open_blank_tab, wait }
import ./hunt/bests { Bests }
import ./page_tests/helpers/colors {
  any_color, color_at, color_from_afar, draw, is_air, is_dark, is_green_stripe, is_red, is_violet,
  is_water, stretches,
}
import ./page_tests/helpers/moves {
  bring_home, drag_to, draw_up, hints_while_rocking, lose_boot, open_in_clay, press_and_pull,
  rock_free, take_step, touch_and_pull,
}
import ./page_tests/helpers/tabs {
  best, can_undo, ending, gauges, haul, hint, is_invited, is_pressed, open_flat, restart_hunt,
  start_hunt, tally, title_and_advice,
}

with test_tabs

test "the first screen has a sky, each of the soils, and two boots in the mud" {
  set_time_limit(180s)
  tab = open_flat()
  draw(tab)
  (sky, sand) = (color_at(tab, 0.0, -42.0), color_at(tab, 25.0, 25.0))
  (clay, ooze) = (color_at(tab, 65.0, 26.0), color_at(tab, 93.0, 25.0))
  expect sky.b > 190 and sky.b >= sky.r
  expect sand.r > 150 and sand.r > sand.g > sand.b + 25
  expect 95 < clay.r <= clay.b + 5 < 170
  expect ooze.b < ooze.g < ooze.r < 115
  expect is_red(color_at(tab, 39.0, 12.0)) and is_red(color_at(tab, 64.0, 12.0))
  expect not is_red(color_at(tab, 52.0, 12.0))
}

test "the walker stands in the boots, in a yellow coat and blue trousers" {
  set_time_limit(180s)
  tab = open_flat()
  draw(tab)
  (coat, face) = (color_at(tab, 52.5, -11.0), color_at(tab, 50.0, -26.5))
  expect coat.r > 210 and coat.g > 160 and coat.b < 70
  expect face.r > 200 and face.r > face.g > face.b > 90
  for x in [41.0, 62.0] {
    trousers = color_at(tab, x, -3.0)
    expect trousers.r < 60 and trousers.b > trousers.r + 35
  }
}

test "a pull shows as a band on the leg and low pressure in the sand, and water fills the hollow" {
  set_time_limit(180s)
  tab = open_flat()
  draw(tab)
  expect is_red(color_at(tab, 42.0, 17.0)) and not is_violet(color_at(tab, 42.0, 21.0))

  press_and_pull(tab, 0.7)
  wait(2s)
  draw(tab)
  expect is_water(color_at(tab, 42.0, 18.8))
  expect any_color(tab, 39.0, 20.5, 6.0, 1.0, is_violet)
    and not is_violet(color_at(tab, 42.0, 35.0))
  expect any_color(tab, 34.0, 21.5, 16.0, 3.0, color => color.g > 205 and color.b > 215)
  band = color_at(tab, 39.0, -12.0)
  expect band.r > 230 and band.r > band.g > band.b
}

test "the gauges follow a pull, and the boot comes out of the sand and lands ahead" {
  set_time_limit(180s)
  tab = open_flat()
  tab.set_frame_rate(15)
  expect hint(tab) == ["Stuck in sand"] and gauges(tab) == ["0", "0"]
  expect tally(tab) == ["0% across", "0:00", "Slips: 0 of 3"]
  expect is_invited(tab)

  press_and_pull(tab, 0.7)
  wait(1s)
  expect not is_invited(tab)
  expect gauges(tab)[0] == "70" and 50 < (gauges(tab)[1].to_int() else 0) < 62
  expect becomes_true(8s, () => hint(tab) == ["Free!"])
  expect gauges(tab) == ["0", "0"]

  tab.pointer_up()
  expect becomes_true(4s, () => hint(tab) == ["Stuck in clay"])
  expect tally(tab)[0] == "10% across"
}

test "holding the up arrow pulls the foot out, and three slips lose the boot" {
  set_time_limit(180s)
  tab = open_flat()
  tab.set_frame_rate(15)
  for slips in 1..=2 {
    tab.key_down("up")
    expect becomes_true(3s, () => hint(tab) == ["Your heel is slipping!"])
    expect becomes_true(2s, () => hint(tab) == ["Your foot came out!"])
    expect tally(tab)[2] == "Slips: {slips} of 3"
    tab.key_up("up")
    expect becomes_true(3s, () => hint(tab) == ["Stuck in sand"])
    expect tab.texts(css(".grip")) == ["grip {72 - 8 * slips}"]
  }

  press_and_pull(tab, 1.0)
  expect becomes_true(2s, () => hint(tab) == ["The mud has kept a boot"])
  tab.pointer_up()
  tab.click("New flat")
  expect hint(tab) == ["Stuck in sand"] and tally(tab)[2] == "Slips: 0 of 3"
}

test "the walker pulls alone while watched, and stops when the player says so" {
  set_time_limit(180s)
  tab = open_flat()
  wait(1500ms)
  expect is_pressed(tab, "Watch") and gauges(tab)[0] != "0"
  tab.click("Watch")
  wait(100ms)
  expect not is_pressed(tab, "Watch") and gauges(tab)[0] == "0"
}

// The pull's gauge, once it has had time to follow the hand or to fade.
fn settled_pull(tab: BrowserTab) -> Text {
  wait(600ms)
  gauges(tab)[0]
}

test "leaving the window lets go of the pointer, until it's pressed again" {
  set_time_limit(180s)
  tab = open_flat()
  press_and_pull(tab, 0.2)
  expect settled_pull(tab) == "20"

  tab.hide()
  tab.show()
  tab.point_at(css("canvas"), 500.0, 250.0)
  expect settled_pull(tab) == "0"

  tab.pointer_up()
  press_and_pull(tab, 0.3)
  expect settled_pull(tab) == "30"
}

test "leaving the window lets go of an arrow, which would have pulled the foot out" {
  set_time_limit(180s)
  tab = open_flat()
  tab.key_down("up")
  expect settled_pull(tab) != "0"

  tab.hide()
  tab.show()
  wait(2s)
  expect gauges(tab)[0] == "0" and tally(tab)[2] == "Slips: 0 of 3"
}

test "Command lets go of an arrow whose release is never heard, and the next press works" {
  set_time_limit(180s)
  tab = open_flat()
  tab.key_down("up")
  wait(500ms)
  tab.press("meta")
  wait(3s)
  expect gauges(tab)[0] == "0" and hint(tab) == ["Stuck in sand"]
  expect tally(tab)[2] == "Slips: 0 of 3"

  // The tab has had no release either, so this is the only way that it can press the key again.
  tab.key_repeat("up")
  expect 38 <= (settled_pull(tab).to_int() else 0) <= 42
}

type Key = up | down | left | right | meta | alt | shift

fn Key.is_arrow(self) -> Bool { self is :up | :down | :left | :right }

// A Mac's keyboard, which doesn't report an arrow that's released while Command is down. `held` has
// the keys that are really down, and `heard` those that the page has had no release of.
type Mac { held: List<Key> = [], heard: List<Key> = [] }

// Presses a key, or releases it if it's down.
fn Mac.flip(edit self, tab: BrowserTab, key: Key) {
  if not @held.has(key) {
    @held.push(key)
    if @heard.has(key) { return tab.key_repeat(key.name) }
    @heard.push(key)
    return tab.key_down(key.name)
  }

  @held.retain(other => other != key)
  if key.is_arrow() and @held.has(:meta) { return }
  @heard.retain(other => other != key)
  tab.key_up(key.name)
}

test "once no arrow is down on a Mac, the leg isn't held, whatever keys came before" {
  set_time_limit(180s)
  tab = open_flat()
  tab.set_frame_rate(15)
  var mac = Mac {}, rng = random.new(1)
  for _ in 0..40 {
    // A stray arrow would keep this pull up, or keep the next one down.
    mac.flip(tab, :up)
    wait(200ms)
    expect gauges(tab)[0] != "0"

    for _ in 0..rng.below(8) { mac.flip(tab, Key.all[rng.below(Key.all.size)]) }
    for key in mac.held.filter(key => key.is_arrow()) { mac.flip(tab, key) }
    wait(400ms)
    expect gauges(tab)[0] == "0"
    for key in copy mac.held { mac.flip(tab, key) }
  }
}

// A page test can't see whether the menu opens, so test/menu.py checks that.
test "a drag goes on through Command and a call for the browser's menu, until it's released" {
  set_time_limit(180s)
  tab = open_flat()
  press_and_pull(tab, 0.2)
  tab.press("meta")
  expect settled_pull(tab) == "20"
  tab.fire_event(css("canvas"), "contextmenu")
  expect settled_pull(tab) == "20"
  tab.pointer_up()
  expect settled_pull(tab) == "0"
}

test "letting go of a hard pull brings its gauge within the grip at once, and saves the foot" {
  set_time_limit(180s)
  tab = open_flat()
  press_and_pull(tab, 1.0)
  wait(550ms)
  expect hint(tab) == ["Your heel is slipping!"] and gauges(tab)[0] == "100"

  tab.pointer_up()
  wait(50ms)
  expect gauges(tab)[0] == "72"
  wait(1500ms)
  expect hint(tab) == ["Stuck in sand"] and tally(tab)[2] == "Slips: 0 of 3"
}

test "a second finger can't take the leg from the first, move it or let it go" {
  set_time_limit(180s)
  tab = open_flat()
  touch_and_pull(tab, 1, 0.2)
  expect settled_pull(tab) == "20"

  touch_and_pull(tab, 2, 0.9)
  expect settled_pull(tab) == "20"
  tab.finger_up(finger: 2)
  expect settled_pull(tab) == "20"

  tab.finger_move(css("canvas"), 450.0, 300.0 - 0.3 * 130.0, finger: 1)
  expect settled_pull(tab) == "30"
  tab.finger_up(finger: 1)
  expect settled_pull(tab) == "0"

  touch_and_pull(tab, 2, 0.1)
  expect settled_pull(tab) == "10"
}

test "a touch that's canceled lets go, and the next one takes the leg" {
  set_time_limit(180s)
  tab = open_flat()
  touch_and_pull(tab, 1, 0.2)
  expect settled_pull(tab) == "20"

  tab.cancel_touch()
  expect settled_pull(tab) == "0"

  touch_and_pull(tab, 2, 0.3)
  expect settled_pull(tab) == "30"
}

test "a drag lets go even if it ends over a button, which it doesn't press" {
  set_time_limit(180s)
  tab = open_flat()
  button = tab.bounding_box(each("Cockles", "Undo"))
  (x, y) = (button.x + button.width / 2.0, button.y + button.height / 2.0)
  tab.point_at(css("canvas"), x, y + 39.0)
  tab.pointer_down()
  tab.point_at(css("canvas"), x, y)
  expect settled_pull(tab) == "30"

  tab.pointer_up()
  expect settled_pull(tab) == "0" and not is_pressed(tab, "Watch")
  expect not is_pressed(tab, "Cockles")
}

test "the right button, other keys and the browser's shortcuts leave the walker alone" {
  set_time_limit(180s)
  tab = open_flat()
  tab.right_click(css("canvas"))
  for key in ["a", "ctrl+up", "alt+up", "meta+up"] { tab.press(key) }
  expect is_pressed(tab, "Watch")

  tab.press("up")
  expect not is_pressed(tab, "Watch")
}

test "the down arrow eases a pull that a side arrow is keeping up" {
  set_time_limit(180s)
  tab = open_flat()
  tab.key_down("right")
  tab.key_down("up")
  wait(500ms)
  tab.key_up("up")
  expect 31 <= (settled_pull(tab).to_int() else 0) <= 35

  tab.key_down("down")
  expect settled_pull(tab) == "0"
}

test "a browser with no GPU is told so" {
  tab = open_blank_tab()
  tab.visit("/")
  expect becomes_true(1s, () => tab.is_visible("This page needs WebGPU."))
}

test "the crossing goes on after the GPU is lost" {
  set_time_limit(180s)
  tab = open_flat()
  tab.click("Watch")
  wait(1200ms)
  tab.lose_gpu(missing_for: 1s)
  wait(2500ms)
  draw(tab)
  expect is_red(color_at(tab, 64.0, 12.0)) and tally(tab)[1] == "0:01"
}

test "the flat has grass on its bank, a boat, and birds on the mud" {
  set_time_limit(180s)
  tab = open_flat()
  draw(tab)
  expect any_color(tab, -2.0, 4.0, 12.0, 6.0, color => color.g > 175 and color.g > color.b + 70)
  expect any_color(tab, 88.0, -2.5, 6.0, 1.5, color => color.r < 60 and color.b > 130)
  expect any_color(tab, 18.0, 4.0, 5.0, 3.0, color => color.r + color.g + color.b < 130)
}

test "a whole crossing leaves a row of holes, which the tide fills, and then another begins" {
  set_time_limit(10m)
  tab = open_flat()
  tab.set_frame_rate(15)
  wait(55s)
  expect becomes_true(60s, () => hint(tab) == ["Across, with both boots!"])
  expect tally(tab)[0] == "100% across" and tally(tab)[2] == "Slips: 0 of 3"

  tab.click("Watch")
  finished = tally(tab)
  wait(9s)
  draw(tab)
  expect stretches(tab, 16.5, is_dark) >= 4
  expect is_red(color_from_afar(tab, 319.0, -3.0))  // This is the hut's door.
  expect tally(tab) == finished

  wait(45s)
  draw(tab)
  expect stretches(tab, 15.0, is_water) >= 6

  tab.click("Watch")
  expect becomes_true(1s, () => hint(tab) == ["The tide is in"])
  expect tally(tab)[0] == "0% across"

  // The tide is still in on the new flat.
  wait(500ms)
  draw(tab)
  expect is_water(color_at(tab, 120.0, 13.2))
}

// Rocks the held leg from side to side by the arrow keys, and ends leaning forward.
fn rock(tab: BrowserTab, times: Int) {
  for k in 0..times * 2 {
    key = if k % 2 == 0 { "left" } else { "right" }
    tab.key_down(key)
    wait(400ms)
    if k < times * 2 - 1 { tab.key_up(key) }
  }
}

test "rocking opens a crack behind the boot, and then air puffs down it" {
  set_time_limit(180s)
  tab = open_flat()
  tab.set_frame_rate(15)
  expect becomes_true(15s, () => hint(tab) == ["Stuck in clay"])
  tab.click("Watch")
  wait(2s)

  // The camera has moved 26 cells on by now, so the second boot is about where the first one was.
  draw(tab)
  expect not any_color(tab, 33.0, 13.0, 3.5, 4.0, is_air)
  rock(tab, 5)
  draw(tab)
  expect any_color(tab, 33.0, 13.0, 3.5, 4.0, is_air)

  tab.click("Watch")
  expect becomes_true(15s, () => hint(tab) == ["Air is in!"])
  wait(70ms)
  draw(tab)
  expect any_color(tab, 33.0, 13.0, 10.0, 9.0, color => min(color.r, color.b) > 228)
}

test "rocking by the pointer lets air in and frees a boot from clay, quickly or at an easy pace" {
  set_time_limit(180s)
  (side, limit) = each((250ms, 15s), (400ms, 6s))
  tab = open_in_clay()
  press_and_pull(tab, 0.65)
  hints = hints_while_rocking(tab, side, limit, way => drag_to(tab, 0.65, lean: way))
  expect hints == ["Air is in!", "Free!"] and tally(tab)[2] == "Slips: 0 of 3"
}

test "quick rocking by the arrow keys frees a boot from clay" {
  set_time_limit(180s)
  tab = open_in_clay()
  tab.key_down("up")
  wait(910ms)
  expect 58 <= (gauges(tab)[0].to_int() else 0) <= 62
  var held = "up"
  hints = hints_while_rocking(tab, 167ms, 15s, way => {
    tab.key_up(held)
    held = if way < 0.0 { "left" } else { "right" }
    tab.key_down(held)
  })

  expect hints == ["Air is in!", "Free!"] and tally(tab)[2] == "Slips: 0 of 3"
}

test "at a tenth of a second a side, the boot is seen to rock and a crack opens behind it" {
  set_time_limit(180s)
  tab = open_in_clay()
  wait(1500ms)
  press_and_pull(tab, 0.65)
  for stroke in 0..9 {
    is_forward = stroke % 2 == 1
    drag_to(tab, 0.65, lean: if is_forward { 1.0 } else { -1.0 })
    wait(30ms)
    if stroke < 7 {
      wait(70ms)
      continue
    }

    // These points are at the front and the back of the boot's shaft, near its cuff.
    draw(tab)
    expect is_red(color_at(tab, 41.7, 8.4)) == is_forward
    expect is_red(color_at(tab, 34.5, 10.0)) != is_forward

    // This one is in the crack, which the boot swings back into. Trickles are as pale as air, but
    // they keep to the mud.
    expect is_air(color_at(tab, 34.7, 14.5)) == is_forward
  }
}

test "a foot that has slipped shows its striped sock above the empty boot" {
  set_time_limit(180s)
  tab = open_flat()
  draw(tab)
  expect not any_color(tab, 37.0, -11.0, 3.0, 6.0, is_green_stripe)
  press_and_pull(tab, 1.0)
  wait(1500ms)
  draw(tab)
  expect any_color(tab, 37.0, -11.0, 3.0, 6.0, is_green_stripe)
  expect is_red(color_at(tab, 39.0, 9.0))
}

test "Cockles starts a hunt 90 seconds before the tide, as does each new flat until it's off" {
  set_time_limit(10m)
  tab = open_flat()

  // At 15 frames a second the page is at its limit of steps in a frame, and falls behind the clock.
  tab.set_frame_rate(20)
  wait(20s)
  expect tally(tab)[0] != "0% across" and haul(tab) == []
  expect not is_pressed(tab, "Cockles")

  tab.click("Cockles")
  expect tally(tab) == ["0% across", "0:00", "Slips: 0 of 3"]
  expect haul(tab) == ["Flat 1", "Bucket: 0", "No best", "1:30 to tide"]
  expect is_pressed(tab, "Cockles")
  expect not is_pressed(tab, "Watch")

  wait(89_800ms)
  expect hint(tab) == ["Stuck in sand"] and haul(tab).last() == "0:01 to tide"
  wait(300ms)
  expect hint(tab) == ["The tide is in"] and haul(tab).last() == "Tide is in"
  expect title_and_advice(tab)[1] == "Pull, and rock to let the sea or air under the sole."

  tab.click("New flat")
  expect hint(tab) == ["Stuck in sand"]
    and haul(tab) == ["Flat 2", "Bucket: 0", "No best", "1:30 to tide"]

  tab.click("Watch")
  wait(2s)
  tab.click("Cockles")
  expect haul(tab) == [] and tally(tab)[1] == "0:00"
  expect not is_pressed(tab, "Watch")

  // That was still the second flat.
  tab.click("Cockles")
  expect haul(tab)[0] == "Flat 2"
}

const best_of_five = `{"by_flat":[[1,5]]}`

test "a catch that's brought home is that flat's best after a reload, and in another tab" {
  set_time_limit(10m)
  (tab, other) = (open_flat(), open_flat())
  start_hunt(other)
  other.hide()
  start_hunt(tab)
  expect bring_home(tab, [0, 1, 2]) == ["Catch: 5. A new best!"] and best(tab) == "Best: 5"
  expect tab.stored(:local, "bests") == best_of_five

  // Watching the walker cheer takes nothing away.
  tab.click("Watch")
  wait(1s)
  expect ending(tab) == ["Catch: 5. A new best!"]
  other.show()
  expect best(other) == "Best: 5"
  other.close()

  tab.reload()
  start_hunt(tab)
  expect haul(tab)[..3] == ["Flat 1", "Bucket: 0", "Best: 5"]
  tab.click("New flat")
  expect haul(tab)[..3] == ["Flat 2", "Bucket: 0", "No best"]
}

fn open_with_saved(text: Str) -> BrowserTab {
  tab = open_flat()
  tab.store(:local, "bests", text)
  tab.reload()
  start_hunt(tab)
  tab
}

test "only a higher catch is a new best" {
  set_time_limit(10m)
  (wanted, said, expected) = each(
    ([0, 1], "Catch: 4.", "Best: 5"),
    ([0, 1, 2], "Catch: 5.", "Best: 5"),
    ([0, 3], "Catch: 6. A new best!", "Best: 6"),
  )
  tab = open_with_saved(best_of_five)
  expect bring_home(tab, wanted) == [said] and best(tab) == expected
}

test "a best that another tab has only just saved isn't replaced by a lower one" {
  set_time_limit(10m)
  tab = open_flat()
  start_hunt(tab)
  theirs = `{"by_flat":[[1,9],[2,4]]}`
  tab.store(:local, "bests", theirs, is_heard: false)
  expect best(tab) == "No best"
  expect bring_home(tab, [0]) == ["Catch: 3."] and best(tab) == "Best: 9"
  expect tab.stored(:local, "bests") == theirs
}

test "a catch doesn't count if Watch was on, even for less than a step" {
  set_time_limit(10m)
  tab = open_with_saved(best_of_five)
  wait(1s)
  tab.click("Watch")
  tab.click("Watch")
  expect bring_home(tab, [0, 1, 3]) == ["Catch: 7. It didn't count, since Watch was on."]
  expect best(tab) == "Best: 5" and tab.stored(:local, "bests") == best_of_five
}

test "nor does one whose hunt began with Watch on, and the next hunt counts again" {
  set_time_limit(10m)
  tab = open_with_saved(best_of_five)
  tab.click("Watch")
  tab.click("New flat")
  tab.click("Watch")
  expect bring_home(tab, [0]) == ["Catch: 3. It didn't count, since Watch was on."]
  expect best(tab) == "No best"

  // A catch of 0 counts, but sets no best.
  tab.click("New flat")
  expect bring_home(tab, []) == ["Catch: 0."] and best(tab) == "No best"
  expect tab.stored(:local, "bests") == best_of_five
}

test "a hunt starts with no best when what's saved is nonsense" {
  set_time_limit(180s)
  tab = open_with_saved(each("}\{ mud", `{"by_flat":[[1,21]]}`, `{"by_flat":[[1,0]]}`))
  expect haul(tab) == ["Flat 1", "Bucket: 0", "No best", "1:30 to tide"]
}

test "hunts go on when a best can't be saved, and it doesn't go down while the page is open" {
  set_time_limit(10m)
  tab = open_flat()
  tab.set_storage_full(true)
  start_hunt(tab)
  expect bring_home(tab, [0]) == ["Catch: 3. A new best, but it couldn't be saved."]

  restart_hunt(tab)
  expect best(tab) == "Best: 3"
  expect bring_home(tab, [1]) == ["Catch: 1."] and best(tab) == "Best: 3"
}

// In the first tab a catch can't be saved. Then there's room, and the second tab saves its own.
fn open_after_failed_save(ours: [Int], theirs: [Int]) -> (BrowserTab, BrowserTab) {
  (tab, other) = (open_flat(), open_flat())
  other.hide()
  tab.set_storage_full(true)
  start_hunt(tab)
  expect bring_home(tab, ours)[0].ends_with("A new best, but it couldn't be saved.")

  tab.set_storage_full(false)
  tab.hide()
  other.show()
  start_hunt(other)
  expect bring_home(other, theirs)[0].ends_with("A new best!")
  other.hide()
  tab.show()
  (tab, other)
}

test "after a failed save, a tab shows another tab's higher best, and saves one that beats it" {
  set_time_limit(20m)
  (tab, other) = open_after_failed_save([1], [0, 1, 2])
  expect best(tab) == "Best: 5"
  expect ending(tab) == ["Catch: 1. A new best, but it couldn't be saved."]
  restart_hunt(tab)
  expect bring_home(tab, [0]) == ["Catch: 3."]
  restart_hunt(tab)
  expect bring_home(tab, [0, 1, 3]) == ["Catch: 7. A new best!"]

  other.show()
  for either in [tab, other] {
    expect best(either) == "Best: 7"
    either.reload()
    start_hunt(either)
    expect best(either) == "Best: 7"
  }
}

test "after a failed save, that best outlasts another tab's lower one, and is saved with the next" {
  set_time_limit(20m)
  (tab, _) = open_after_failed_save([0], [1])
  expect best(tab) == "Best: 3" and tab.stored(:local, "bests") == `{"by_flat":[[1,1]]}`
  tab.click("New flat")
  expect bring_home(tab, [0]) == ["Catch: 3. A new best!"]

  tab.reload()
  start_hunt(tab)
  expect haul(tab)[..3] == ["Flat 1", "Bucket: 0", "Best: 3"]
  tab.click("New flat")
  expect haul(tab)[..3] == ["Flat 2", "Bucket: 0", "Best: 3"]
}

// A plain account of the first flat's best, where 0 is none. `owed` is what couldn't be saved.
type Ledger { saved: Int = 0, owed: Int = 0 }

fn Ledger.best(self) -> Int { max(@saved, @owed) }

fn Ledger.end_hunt(edit self, is_full: Bool) {
  // It takes no room if another tab has saved as much already.
  if not is_full or @saved >= @owed { self = Ledger { saved: @best() } }
}

fn Ledger.expect_on(self, tab: BrowserTab) {
  stored = tab.stored(:local, "bests").map(text => json.decode<Bests>(text))
  expect (stored?.on(1) else 0) == @saved
  expect best(tab) == if @best() == 0 { "No best" } else { "Best: {@best()}" }
}

// Losing a boot is the quick way to end a hunt.
type Turn = lose_boot_when_full | lose_boot_with_room | save_elsewhere | erase

fn Ledger.take_turn(edit self, tab: BrowserTab, turn: Turn, worth: Int) {
  match turn {
    :lose_boot_when_full | :lose_boot_with_room => {
      tab.set_storage_full(turn == :lose_boot_when_full)
      restart_hunt(tab)
      lose_boot(tab)
      tab.set_storage_full(false)
      @end_hunt(turn == :lose_boot_when_full)
    }
    :save_elsewhere => {
      @saved = max(@saved, worth)
      tab.store(:local, "bests", best_of_five.replace("5", "{@saved}"))
    }
    :erase => {
      @saved = 0
      tab.store(:local, "bests", none)
    }
  }
}

test "a tab shows the higher of what's saved and what it couldn't save, whatever comes between" {
  set_time_limit(20m)
  tab = open_flat()
  start_hunt(tab)
  var ledger = Ledger {}, rng = random.new(1)
  for (wanted, worth) in [(List<Int>(), 0), ([0], 3), ([0, 1], 4)] {
    if worth > 0 {
      ledger.take_turn(tab, :erase, 0)
      tab.set_storage_full(true)
      restart_hunt(tab)
      expect bring_home(tab, wanted) == ["Catch: {worth}. A new best, but it couldn't be saved."]
      tab.set_storage_full(false)
      ledger.owed = worth
    }

    // The other tab's catches are a little lower than this one's, the same or a little higher.
    var turns = List.filled(5, Turn.save_elsewhere) + [Turn.erase, :erase, :lose_boot_when_full]
    rng.shuffle(edit turns)
    for turn in turns + [Turn.erase, :lose_boot_with_room] {
      ledger.take_turn(tab, turn, max(worth - 2, 1) + rng.below(4))
      ledger.expect_on(tab)
    }
  }
}

test "losing a boot ends a hunt with no catch, and the best as it was" {
  set_time_limit(180s)
  tab = open_with_saved(best_of_five)
  lose_boot(tab)
  expect hint(tab) == ["The mud has kept a boot"] and best(tab) == "Best: 5"
  expect ending(tab) == ["No catch. The bucket is lost too."]
}

test "Undo can't be pressed until a boot starts down, nor on a new flat" {
  set_time_limit(180s)
  tab = open_flat()
  start_hunt(tab)
  wait(2s)
  tab.press("backspace")
  expect not can_undo(tab) and hint(tab) == ["Stuck in sand"] and tally(tab)[1] == "0:02"

  rock_free(tab)
  wait(2s)
  before = tally(tab)
  tab.press("backspace")
  expect not can_undo(tab) and tally(tab) == before

  tab.pointer_up()
  wait(100ms)
  expect can_undo(tab) and hint(tab) == ["Free!"]
  tab.click(each("New flat", "Cockles"))
  expect not can_undo(tab)
}

test "a step that's a little short can be taken again, to reach a large cockle" {
  set_time_limit(180s)
  (is_undone, expected) = each((false, "A small cockle!"), (true, "A large cockle!"))
  tab = open_flat()
  start_hunt(tab)
  rock_free(tab)
  take_step(tab, -1.0)
  if is_undone {
    tab.click("Undo")
    expect hint(tab) == ["Free!"]
    press_and_pull(tab, 0.0)
    take_step(tab, 0.0)
  }

  rock_free(tab)
  take_step(tab, 0.0)
  expect hint(tab) == [expected]
}

test "Backspace puts the clock and the tide back" {
  set_time_limit(180s)
  tab = open_flat()
  start_hunt(tab)
  rock_free(tab)

  // With one step to a frame, this reads the page in the very step in which the boot starts down.
  tab.set_frame_rate(60)
  wait(1s)
  tab.pointer_up()
  for _ in 0..20 {
    if not can_undo(tab) { wait(10ms) }
  }

  noted = tally(tab) + haul(tab)
  tab.set_frame_rate(20)
  expect becomes_true(4s, () => hint(tab) == ["Stuck in clay"])
  press_and_pull(tab, 0.6)
  wait(5s)
  tab.pointer_up()
  expect hint(tab) == ["Stuck in clay"] and tally(tab) + haul(tab) != noted

  tab.press("backspace")
  expect hint(tab) == ["Free!"] and tally(tab) + haul(tab) == noted
}

fn seconds(tab: BrowserTab) -> Int {
  tally(tab)[1].strip_prefix("0:")?.to_int() else panic("it's still the first minute")
}

test "an undone boot hangs until it's held, and each step after that can be undone too" {
  set_time_limit(180s)
  tab = open_in_clay()
  tab.set_frame_rate(20)
  tab.click("Undo")
  undone_at = seconds(tab)
  wait(10s)
  expect hint(tab) == ["Free!"] and not can_undo(tab) and seconds(tab) == undone_at + 10

  // The button has the focus as it's disabled, and the arrows still have to be heard.
  for arrow in [some("left"), none, some("right")] {
    if arrow is some(key) { tab.key_down(key) } else { press_and_pull(tab, 0.0) }
    wait(1s)
    expect hint(tab) == ["Free!"] and not can_undo(tab)
    if arrow is some(key) { tab.key_up(key) } else { tab.pointer_up() }
    expect becomes_true(4s, () => hint(tab) == ["Stuck in clay"])
    if arrow is none { tab.press("backspace") } else { tab.click("Undo") }
    expect hint(tab) == ["Free!"] and not can_undo(tab)
  }

  press_and_pull(tab, 0.0)
  take_step(tab, 0.0)
  expect can_undo(tab)
  rock_free(tab)
  wait(1s)
  expect not can_undo(tab)
}

test "a leg that's held through an Undo steers the boot at once, and lands it when it's let go" {
  set_time_limit(180s)
  by_arrow = each(false, true)
  tab = open_in_clay()
  if by_arrow {
    tab.key_down("right")
    tab.click("Undo")
  } else {
    press_and_pull(tab, 0.0)
    drag_to(tab, 0.0, lean: 1.0)
    tab.press("backspace")
  }

  // The middle stride had got 10% of the way.
  wait(2s)
  expect hint(tab) == ["Free!"] and tally(tab)[0] == "11% across" and not can_undo(tab)
  if by_arrow { tab.key_up("right") } else { tab.pointer_up() }
  expect becomes_true(4s, () => hint(tab) == ["Stuck in clay"])
}

test "a second finger can press Undo while the first holds the leg, unless it slides off" {
  set_time_limit(180s)
  tab = open_in_clay()
  touch_and_pull(tab, 1, 0.0)
  for (y, expected) in [(150.0, "Stuck in clay"), (10.0, "Free!")] {
    tab.finger_down("Undo", 10.0, 10.0, finger: 2)
    tab.finger_move("Undo", 10.0, y, finger: 2)
    tab.finger_up(finger: 2)
    wait(1s)
    expect hint(tab) == [expected]
  }

  tab.finger_up(finger: 1)
  expect becomes_true(4s, () => hint(tab) == ["Stuck in clay"])
}

test "the briefest hold lands a hanging boot, but not one that ended before the Undo" {
  set_time_limit(180s)
  tab = open_in_clay()
  tab.set_frame_rate(20)
  for key in ["left", "backspace"] { tab.press(key) }
  wait(2s)
  expect hint(tab) == ["Free!"]

  tab.tap(css("canvas"))
  expect becomes_true(4s, () => hint(tab) == ["Stuck in clay"])
  for key in ["backspace", "left"] { tab.press(key) }
  expect becomes_true(4s, () => hint(tab) == ["Stuck in clay"])

  press_and_pull(tab, 0.0)
  wait(100ms)
  tab.press("backspace")
  tab.pointer_up()
  expect hint(tab) == ["Free!"]
  expect becomes_true(4s, () => hint(tab) == ["Stuck in clay"])
}

test "a hunt with an undone step keeps its bucket, and counts" {
  set_time_limit(10m)
  tab = open_flat()
  start_hunt(tab)
  for _ in 0..2 {
    rock_free(tab)
    take_step(tab, 0.0)
  }

  expect hint(tab) == ["A large cockle!"]
  draw_up(tab)
  rock_free(tab)
  always(
    () => haul(tab)[1] == "Bucket: 3",
    () => {
      take_step(tab, 0.0)
      tab.click("Undo")
      press_and_pull(tab, 0.0)
      take_step(tab, 0.0)
    },
  )

  while hint(tab) != ["Across, with both boots!"] {
    rock_free(tab)
    take_step(tab, 0.0)
  }

  expect ending(tab) == ["Catch: 3. A new best!"] and not can_undo(tab)
}

test "Undo turns Watch off, and Watch then takes the step and goes on across" {
  set_time_limit(10m)
  tab = open_flat()
  tab.set_frame_rate(20)

  // With nothing to undo, the key leaves the walker alone.
  tab.press("backspace")
  expect becomes_true(15s, () => hint(tab) == ["Stuck in clay"])
  tab.press("backspace")
  wait(3s)
  expect not is_pressed(tab, "Watch") and hint(tab) == ["Free!"]

  tab.click("Watch")
  expect becomes_true(4s, () => hint(tab) == ["Stuck in clay"])
  expect becomes_true(2m, () => hint(tab) == ["Across, with both boots!"])
}

test "a boot that's slow to leave the sand is told to rock after eight seconds, and that frees it" {
  set_time_limit(10m)
  tab = open_flat()
  start_hunt(tab)
  always(
    () => not tab.has_text(css("h2 + p"), "Still stuck?"),
    () => {
      press_and_pull(tab, 0.56)
      expect becomes_true(7900ms, () => hint(tab) == ["Free!"])
      tab.pointer_up()
    },
  )

  restart_hunt(tab)
  for _ in 0..7 {
    rock_free(tab)
    take_step(tab, 0.0)
  }

  press_and_pull(tab, 0.56)
  wait(7s)
  expect title_and_advice(tab)
    == ["Stuck in sand", "Drag up and hold. Water seeps in quickly here."]
  wait(2s)
  expect title_and_advice(tab)
    == ["Stuck in sand", "Still stuck? Drag up, and rock from side to side to let air in."]
  expect hints_while_rocking(tab, 300ms, 10s, way => drag_to(tab, 0.56, lean: way))[1] == "Free!"
}
