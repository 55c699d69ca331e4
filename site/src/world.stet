// A crossing, with all that's needed to show it. app.stet calls these methods.
import browser
import graphics { Frame, RenderPass }
import shading { Quad, black, vec2 }
import ./flat/tide
import ./picture/backdrop
import ./picture/boots { BootLook }
import ./picture/camera { Camera }
import ./picture/cutaway { Cutaway }
import ./picture/lip { Lip }
import ./picture/scene { Scene }
import ./walk/crossing { Crossing }
import ./walk/leg { Leg, Tug }

// `time` is in seconds, and goes on from one crossing to the next.
pub type World { pub readonly crossing: Crossing, camera: Camera, lip: Lip, time: F64 }

pub fn World.new(seed: u16, time: F64 = 0.0) -> World {
  crossing = Crossing(seed)
  World { camera: Camera.on(crossing), lip: Lip.of(crossing), crossing, time }
}

// Moves on by a sixtieth of a second.
pub fn World.step(edit self, tug: Tug) {
  @time += 1.0 / 60.0
  @crossing.step(tug)
  @camera.follow(@crossing)
  @lip.follow(@crossing)
}

fn World.scene(self, width: F32, height: F32) -> Scene {
  view = @camera.view(width / height)
  Scene {
    view,
    pixel: view.size.y / height,
    time: F32(@time),
    seed: @crossing.seed,
    tide: tide.level(@crossing.tick),
    evening: scene.evening_at(F32(@time)),
  }
}

pub fn World.draw(self, canvas: HTMLCanvasElement) {
  var frame = Frame.new(canvas)
  scene = @scene(F32(frame.width), F32(frame.height))
  cut = Cutaway.of(edit frame, @crossing.ground, @crossing.pressures, @lip)
  frame.render_to_screen(black, (edit pass) => {
    pass.camera = scene.view
    pass.fill(pixel => backdrop.color_at(pixel.position_2d(), scene))
    cut.draw(edit pass, scene)
    for leg in [@crossing.other, @crossing.held] {
      BootLook { pose: leg.pose, clearness: 0.0, dirt: 5.0 }.draw(edit pass, scene)
    }
  })
}
