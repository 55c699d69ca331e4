// A test can't see into the page, so it runs a world of its own to learn where things are.
import shading { Vec2, vec2 }
import test_tabs { BrowserTab, TestColor, css, wait }
import ../../helpers/tugs { pulling }
import ../../hunt/cockle { Cockle }
import ../../picture/bucket
import ../../picture/camera
import ../../walk/grip { Force }
import ../../walk/leg { Tug }
import ../../world { World }
import ./areas { color_seen_by }
import ./colors { is_glow }
import ./tabs { Screen, open_flat, start_hunt }

// A hunt on the page, and a world of the test's own that's given the same tugs.
pub data Twin { tab: BrowserTab, screen: Screen, world: World, held: Tug? = none }

pub fn Twin.watching(screen: Screen, is_touch: Bool = false) -> Twin {
  tab = open_flat(screen: screen, is_touch: is_touch)
  start_hunt(tab)
  tab.click("Watch")
  Twin { tab, screen, world: World.hunting(1) }
}

pub fn Twin.pass(edit self, frames: Int) {
  until = @world.crossing.tick + frames * 3
  @pass_until(world => world.crossing.tick == until)
}

// There are three ticks to a frame.
pub fn Twin.pass_until(edit self, is_there: fn(World) -> Bool) {
  var frames = 0
  while not is_there(@world) {
    for _ in 0..3 { @world.advance(@held else @world.walkers_tug()) }
    frames += 1
    expect frames < 2000
  }

  wait(50ms * frames)
}

// Takes the leg, and drags it up by this pull at once.
pub fn Twin.take_leg(edit self, pull: Force) {
  cell = 1.0 / F64(camera.close_scale(F32(@screen.0), F32(@screen.1)))
  @tab.point_at(css("canvas"), 160.0, 250.0)
  @tab.pointer_down()
  @tab.point_at(css("canvas"), 160.0, 250.0 - F64(pull) * 0.26 * cell)
  @held = pulling(pull)
}

pub fn Twin.watch_again(edit self) {
  @tab.pointer_up()
  @tab.click("Watch")
  @held = none
}

pub fn Twin.draw(edit self) {
  @tab.set_gpu_drawing(true)
  @pass(2)
  @tab.set_gpu_drawing(false)
}

pub fn Twin.color_at(self, point: Vec2) -> TestColor {
  color_seen_by(@tab, @world.animation.camera, @screen, point)
}

pub fn Twin.shows_glow(self, cockle: Cockle) -> Bool {
  is_glow(@color_at(cockle.middle() + vec2(0.0, cockle.kind.radius + 0.5)))
}

pub fn cockles_of(world: World) -> List<Cockle> { world.hunt?.cockles else [] }

pub fn bucket_middle(world: World) -> Vec2 {
  world.animation.bucket_hand(world.crossing)
    + vec2(0.0, bucket.handle + bucket.height / 2.0) * world.animation.bucket_scale()
}
