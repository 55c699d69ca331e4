// Taking and letting go of the leg, by the mouse, a finger or the keys. What a page test can't do
// is in test/buttons_and_menu.py.
import random
import test_tabs { BrowserTab, css, wait }
import ./helpers/moves { press_and_pull, touch_and_pull }
import ./helpers/tabs { gauges, hint, is_invited, is_pressed, open_flat, start_hunt, tally }

with test_tabs

// The pull's gauge, once it has had time to follow the hand or to fade.
fn settled_pull(tab: BrowserTab) -> Text {
  wait(600ms)
  gauges(tab)[0]
}

type Key = up | down | left | right | meta | alt | shift

fn Key.is_arrow(self) -> Bool { self is :up | :down | :left | :right }

// A Mac's keyboard, which doesn't report an arrow that's released while Command is down. `held` has
// the keys that are really down, and `heard` those that the page has had no release of.
type Mac { held: List<Key> = [], heard: List<Key> = [] }

// Presses a key, or releases it if it's down.
fn Mac.flip(edit self, tab: BrowserTab, key: Key) {
  if not @held.has(key) {
    @held.push(key)
    if @heard.has(key) { return tab.key_repeat(key.name) }
    @heard.push(key)
    return tab.key_down(key.name)
  }

  @held.retain(other => other != key)
  if key.is_arrow() and @held.has(:meta) { return }
  @heard.retain(other => other != key)
  tab.key_up(key.name)
}

test "leaving the window lets go of the pointer, until it's pressed again" {
  set_time_limit(12m)
  tab = open_flat()
  press_and_pull(tab, 0.2)
  expect settled_pull(tab) == "20"

  tab.hide()
  tab.show()
  tab.point_at(css("canvas"), 500.0, 250.0)
  expect settled_pull(tab) == "0"

  tab.pointer_up()
  press_and_pull(tab, 0.3)
  expect settled_pull(tab) == "30"
}

// A page test can't see whether the menu opens, so test/buttons_and_menu.py checks that.
test "a drag goes on through Command and a call for the browser's menu, until it's released" {
  set_time_limit(12m)
  tab = open_flat()
  press_and_pull(tab, 0.2)
  tab.press("meta")
  expect settled_pull(tab) == "20"
  tab.fire_event(css("canvas"), "contextmenu")
  expect settled_pull(tab) == "20"
  tab.pointer_up()
  expect settled_pull(tab) == "0"
}

test "a drag lets go even if it ends over a button, which it doesn't press" {
  set_time_limit(12m)
  tab = open_flat()
  button = tab.bounding_box(each("Cockles", "Undo"))
  (x, y) = (button.x + button.width / 2.0, button.y + button.height / 2.0)
  tab.point_at(css("canvas"), x, y + 39.0)
  tab.pointer_down()
  tab.point_at(css("canvas"), x, y)
  expect settled_pull(tab) == "30"

  tab.pointer_up()
  expect settled_pull(tab) == "0" and not is_pressed(tab, "Watch")
  expect not is_pressed(tab, "Cockles")
}

test "the right button, other keys and the browser's shortcuts leave the walker alone" {
  set_time_limit(12m)
  tab = open_flat()
  tab.right_click(css("canvas"))
  for key in ["a", "ctrl+up", "alt+up", "meta+up"] { tab.press(key) }
  expect is_pressed(tab, "Watch")

  tab.press("up")
  expect not is_pressed(tab, "Watch")
}

test "a second finger can't take the leg from the first, move it or let it go" {
  set_time_limit(12m)
  tab = open_flat()
  touch_and_pull(tab, 1, 0.2)
  expect settled_pull(tab) == "20"

  touch_and_pull(tab, 2, 0.9)
  expect settled_pull(tab) == "20"
  tab.finger_up(finger: 2)
  expect settled_pull(tab) == "20"

  tab.finger_move(css("canvas"), 450.0, 300.0 - 0.3 * 130.0, finger: 1)
  expect settled_pull(tab) == "30"
  tab.finger_up(finger: 1)
  expect settled_pull(tab) == "0"

  touch_and_pull(tab, 2, 0.1)
  expect settled_pull(tab) == "10"
}

test "a touch that's canceled lets go, and the next one takes the leg" {
  set_time_limit(12m)
  tab = open_flat()
  touch_and_pull(tab, 1, 0.2)
  expect settled_pull(tab) == "20"

  tab.cancel_touch()
  expect settled_pull(tab) == "0"

  touch_and_pull(tab, 2, 0.3)
  expect settled_pull(tab) == "30"
}

test "a finger that rests on the invitation takes the leg, and then pulls it" {
  set_time_limit(12m)
  tab = open_flat(screen: (390, 664), is_touch: true)
  box = tab.bounding_box(css(".invitation"))
  (x, y) = (box.x + box.width / 2.0, box.y + box.height / 2.0)
  tab.finger_down(css("canvas"), x, y)
  wait(2s)
  expect not is_invited(tab) and gauges(tab)[0] == "0"

  // The hardest pull is a drag of 26 cells, and this screen is 68 cells wide.
  for pull in [20, 70] {
    tab.finger_move(css("canvas"), x, y - F64(pull) / 100.0 * 26.0 * 390.0 / 68.0)
    wait(600ms)
    expect gauges(tab)[0] == "{pull}"
  }
}

test "the down arrow eases a pull that a side arrow is keeping up" {
  set_time_limit(12m)
  tab = open_flat()
  tab.key_down("right")
  tab.key_down("up")
  wait(500ms)
  tab.key_up("up")
  expect 31 <= (settled_pull(tab).to_int() else 0) <= 35

  tab.key_down("down")
  expect settled_pull(tab) == "0"
}

test "leaving the window lets go of an arrow, which would have pulled the foot out" {
  set_time_limit(12m)
  tab = open_flat()
  tab.key_down("up")
  expect settled_pull(tab) != "0"

  tab.hide()
  tab.show()
  wait(2s)
  expect gauges(tab)[0] == "0" and tally(tab)[2] == "Slips: 0 of 3"
}

test "Command lets go of an arrow whose release is never heard, and the next press works" {
  set_time_limit(12m)
  tab = open_flat()
  tab.key_down("up")
  wait(500ms)
  tab.press("meta")
  wait(3s)
  expect gauges(tab)[0] == "0" and hint(tab) == ["Stuck in sand"]
  expect tally(tab)[2] == "Slips: 0 of 3"

  // The tab has had no release either, so this is the only way that it can press the key again.
  tab.key_repeat("up")
  expect 38 <= (settled_pull(tab).to_int() else 0) <= 42
}

test "once no arrow is down on a Mac, the leg isn't held, whatever keys came before" {
  set_time_limit(12m)
  tab = open_flat()
  tab.set_frame_rate(15)
  var mac = Mac {}, rng = random.new(1)
  for _ in 0..40 {
    // A stray arrow would keep this pull up, or keep the next one down.
    mac.flip(tab, :up)
    wait(200ms)
    expect gauges(tab)[0] != "0"

    for _ in 0..rng.below(8) { mac.flip(tab, Key.all[rng.below(Key.all.size)]) }
    for key in mac.held.filter(key => key.is_arrow()) { mac.flip(tab, key) }
    wait(400ms)
    expect gauges(tab)[0] == "0"
    for key in copy mac.held { mac.flip(tab, key) }
  }
}

test "opposite arrows cancel, and the two side ones still keep a pull steady" {
  set_time_limit(12m)
  tab = open_flat()
  start_hunt(tab)
  tab.key_down("up")
  wait(750ms)
  for key in ["left", "right"] { tab.key_down(key) }
  tab.key_up("up")
  pull = gauges(tab)[0]
  wait(2s)
  expect 48 <= (pull.to_int() else 0) <= 51 and gauges(tab)[0] == pull

  for key in ["left", "right"] { tab.key_up(key) }
  wait(1s)
  expect gauges(tab)[0] == "0"

  for key in ["up", "down"] { tab.key_down(key) }
  wait(2s)
  expect gauges(tab)[0] == "0"
}
