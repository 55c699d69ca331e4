// Draws a frame of the world, from the back to the front.
import browser
import graphics { Frame, RenderPass }
import shading { black, smoothstep }
import ../flat/tide
import ../timing { in_seconds }
import ../world { World }
import ./backdrop
import ./birds
import ./boots { BootLook }
import ./cockles
import ./cutaway { Cutaway }
import ./scene { Scene, evening_at }
import ./shore
import ./stroke { Stroke }
import ./tether
import ./walker { Side }

pub fn draw(world: World, canvas: HTMLCanvasElement) {
  var frame = Frame.new(canvas)
  crossing = world.crossing
  scene = scene_of(world, F32(frame.width), F32(frame.height))
  cut = Cutaway.of(edit frame, crossing.ground, crossing.pressures, world.animation.lip)
  frame.render_to_screen(black, (edit pass) => {
    pass.camera = scene.view
    pass.fill(pixel => backdrop.color_at(pixel.position_2d(), scene))
    stroke.draw(edit pass, birds.strokes(scene) + shore.strokes(scene), scene)
    cut.draw(edit pass, scene)
    draw_walker(edit pass, world, scene)
    stroke.draw(edit pass, world.animation.specks.strokes() + hunt_strokes(world, scene), scene)
    if not crossing.is_foot_out() and not crossing.is_over() {
      stroke.draw(edit pass, tether.strokes(crossing.held, world.tug), scene)
    }
  })
}

fn scene_of(world: World, width: F32, height: F32) -> Scene {
  time = in_seconds(world.crossing.tick)
  view = world.animation.camera.view(width / height)
  Scene {
    view,
    pixel: view.size.y / height,
    time,
    seed: world.crossing.seed,
    tide: tide.level(world.crossing.tick),
    evening: evening_at(time),
  }
}

// These go over the boots and the specks, so that neither hides a cockle.
fn hunt_strokes(world: World, scene: Scene) -> List<Stroke> {
  hunt = world.hunt else return []
  animation = world.animation
  hand = animation.bucket_hand(world.crossing)
  cockles.strokes(hunt, world.crossing, scene.time)
    + animation.bucket.strokes(hunt, hand, animation.bucket_scale())
    + animation.bucket.flight_strokes(hand)
}

fn draw_walker(edit pass: RenderPass, world: World, scene: Scene) {
  posture = world.animation.posture
  far_arm = walker.arm(posture, scene.time, :far, is_carrying: world.hunt is not none)
  stroke.draw(edit pass, far_arm, scene)
  draw_leg(edit pass, world, :far, scene)
  draw_leg(edit pass, world, :near, scene)
  near_arm = walker.arm(posture, scene.time, :near)
  stroke.draw(edit pass, walker.body(posture, scene.time) + near_arm, scene)
}

fn draw_leg(edit pass: RenderPass, world: World, side: Side, scene: Scene) {
  crossing = world.crossing
  posture = world.animation.posture

  // The legs take turns to be held, and the one that's held first is the nearer.
  is_held = side == if crossing.strides % 2 == 0 { Side.near } else { :far }
  pose = if is_held { crossing.held.pose } else { crossing.other.pose }
  lift = if is_held { posture.foot_lift } else { 0.0 }
  look = BootLook { pose, dirt: min(4.0 + F32(crossing.strides), 11.0) }

  // The near side of the boot turns clear, to show a foot that's on its way out.
  clearness = smoothstep(0.0, 0.6, lift)
  if clearness > 0.0 { look.draw(edit pass, scene) }
  stroke.draw(edit pass, walker.leg(pose, lift, posture.hip, side), scene)
  BootLook { ..look, clearness }.draw(edit pass, scene)
}
