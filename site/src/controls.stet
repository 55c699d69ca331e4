// What the player is doing, as the page's handlers report it.
import browser
import shading { Vec2, vec2 }
import ./hand { Arrow, Hand }
import ./picture/camera
import ./walk/leg { Tug }
import ./world { World }

// The walker goes on alone until the player takes the leg.
pub var is_watching = true

var hand = Hand()

// Only the first finger holds the leg.
var pointer_id: Int? = none

// Whether the leg has been taken since the last tick, though it may have been let go again.
var was_taken = false

pub fn next_tug(world: World) -> Tug {
  if @is_watching { return world.walkers_tug() }
  tug = @hand.tug()

  // A tap can begin and end between two ticks, and a hanging boot is waiting for it.
  is_brief_hold = @was_taken and world.crossing.phase is :hanging(_)
  @was_taken = false
  Tug { ..tug, is_holding: tug.is_holding or is_brief_hold }
}

pub fn set_watching(is_on: Bool) {
  @is_watching = is_on
  @hand = Hand()
}

// Turns Watch off. A hand that's on the leg stays there, and counts as having just taken it.
pub fn note_undo() { (@is_watching, @was_taken) = (false, @hand.is_holding()) }

pub fn press(event: PointerEvent) {
  if event.button != 0 or @pointer_id is not none { return }
  (@pointer_id, @is_watching, @was_taken) = (event.id, false, true)
  @hand.press(point_of(event))
}

pub fn move(event: PointerEvent) {
  if @pointer_id != event.id { return }
  if is_left_release(event) { let_go() } else { @hand.move(point_of(event)) }
}

// Only the last button to be released makes a pointerup. Any other makes a move that names it.
fn is_left_release(event: PointerEvent) -> Bool {
  event.button == 0
    and browser.event_of(event.handle)?.as<MouseEvent>() is some(mouse)
    and mouse.buttons & 1 == 0
}

pub fn lift(event: PointerEvent) {
  if @pointer_id == event.id { let_go() }
}

fn let_go() {
  @pointer_id = none
  @hand.let_go()
}

fn point_of(event: PointerEvent) -> Vec2 {
  vec2(F32(event.x), F32(event.y)) * camera.close_scale(F32(event.width), F32(event.height))
}

table arrow_of(key: Str) -> Arrow? {
  "ArrowUp"    => :up
  "ArrowDown"  => :down
  "ArrowLeft"  => :left
  "ArrowRight" => :right
  else         => none
}

pub fn key_down(event: KeyEvent) {
  // A Mac doesn't report an arrow that's let go while Command is down.
  if event.key == "Meta" { @hand.release_arrows() }

  arrow = arrow_of(event.key) else return
  if event.alt or event.ctrl or event.meta { return }
  event.prevent_default()
  (@is_watching, @was_taken) = (false, true)
  @hand.set_arrow(arrow, true)
}

pub fn key_up(event: KeyEvent) {
  if arrow_of(event.key) is some(arrow) { @hand.set_arrow(arrow, false) }
}

// The browser's menu would swallow the release of a drag or an arrow.
pub fn ask_for_menu(event: PointerEvent) {
  if @hand.is_holding() { event.prevent_default() }
}

// A key that's let go in another window is never reported.
task let_go_on_leaving {
  loop {
    await Window.wait_for(["blur"])
    let_go()
  }
}
