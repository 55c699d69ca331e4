// A crossing, with all that's needed to show it. app.stet calls these methods.
import browser
import graphics { Frame, RenderPass }
import shading { Vec2, black, smoothstep }
import ./flat/tide
import ./hunt/cockle { Cockle }
import ./hunt/forager
import ./hunt/hunt { Hunt, first_tick, is_still }
import ./hunt/layout
import ./picture/backdrop
import ./picture/birds
import ./picture/boots { BootLook }
import ./picture/bucket { Bucket }
import ./picture/camera { Camera }
import ./picture/cockles
import ./picture/cutaway { Cutaway }
import ./picture/lip { Lip }
import ./picture/posture { Posture }
import ./picture/scene { Scene }
import ./picture/shore
import ./picture/specks { Specks }
import ./picture/stroke { Stroke }
import ./picture/tether
import ./picture/walker
import ./readout { Readout }
import ./timing { in_seconds, ticks_per_second }
import ./walk/autopilot
import ./walk/crossing { Crossing, count_up }
import ./walk/leg { Tug }

// How things were as the latest boot started down. The camera isn't kept, so it glides back.
data Checkpoint { crossing: Crossing, hunt: Hunt?, lip: Lip, posture: Posture, specks: Specks }

pub type World {
  pub readonly crossing: Crossing,
  pub readonly hunt: Hunt? = none,
  checkpoint: Checkpoint? = none,
  camera: Camera,
  lip: Lip,
  posture: Posture,
  specks: Specks = Specks(),
  bucket: Bucket = Bucket(),
  tug: Tug = Tug {},
}
  // There's only a step to undo until the next boot comes free, or the crossing ends.
  claim if @checkpoint is some(then) {
    then.crossing.phase is :treading(_) and @crossing.phase is :treading(_) | :stuck | :slipped
  }
  // Going back to it can't lose a unit of mud or water, or make one.
  claim if @checkpoint is some(then) { then.crossing.ground.count() == @crossing.ground.count() }
  // Every second of suction that has gone into a cockle is on the clock, now and after an Undo.
  claim is_paid_for(@hunt, @crossing)
  claim if @checkpoint is some(then) { is_paid_for(then.hunt, then.crossing) }
  // Gathering a cockle frees the boot, so Undo never gives back the seconds of a gathered one.
  claim if @checkpoint is some(then) and @hunt is some(now) {
    then.hunt is some(earlier) and now.was_all_drawn_by(earlier)
  }

spec fn is_paid_for(hunt: Hunt?, crossing: Crossing) -> Bool {
  if hunt is some(it) { it.ticks_drawn() <= crossing.walked } else { true }
}

pub fn World.new(seed: u16, tick: Size = 0) -> World {
  crossing = Crossing(seed, tick: tick)
  World {
    camera: Camera.on(crossing),
    lip: Lip.of(crossing),
    posture: Posture.of(crossing, Tug {}),
    crossing,
  }
}

pub fn World.hunting(seed: u16) -> World {
  World { ..World(seed, tick: first_tick), hunt: Hunt(seed, layout.lay(seed)) }
}

// Moves on by one tick.
pub fn World.advance(edit self, tug: Tug) {
  claim terminates
  claim never panics except [count_up]

  // The page says "Air is in!" just when it is, unless it has to warn that the heel is slipping.
  claim (@readout().hint == :vented)
    == (@crossing.has_air() and @crossing.phase is :stuck and @crossing.held.foot.slide == 0)

  // Its gauge shows no suction once air is in.
  claim if @crossing.has_air() { @readout().suction == 0 }

  // A slip is never counted for a pull that's within the grip that's marked on the gauge.
  claim if @readout().slips != old @crossing.slips { tug.pull > @readout().grip }

  // No cockle moves while air is under the sole.
  claim if @crossing.has_air() and old @hunt is some(was) and @hunt is some(now) {
    every k, cockle in was.cockles { is_still(cockle, now.cockles[k]) }
  }

  // What Undo goes back to is noted as a boot starts down, and kept for as long as it may be used.
  claim if old @crossing.phase is :swinging(_) and @crossing.phase is :treading(_) {
    @checkpoint is some(then)
      and identical((then.crossing, then.hunt, then.lip), (@crossing, @hunt, @lip))
  }

  claim if old @crossing.phase is :treading(_) | :stuck | :slipped
      and @crossing.phase is :treading(_) | :stuck | :slipped {
    identical(@checkpoint, old @checkpoint)
  }

  was_in_air = @crossing.is_in_air()
  @tug = tug
  @crossing.advance(tug)
  if @crossing.is_in_air() or @crossing.is_over() { @checkpoint = none }
  if edit @hunt is some(hunt) { hunt.advance(@crossing) }
  @camera.follow(@crossing)
  @lip.follow(@crossing)
  @specks.advance(@crossing)
  @posture.follow(@crossing, tug)
  if @hunt is some(hunt) { @bucket.follow(hunt, @bucket_hand()) }

  if was_in_air and @crossing.phase is :treading(_) {
    @checkpoint = Checkpoint {
      crossing: @crossing,
      hunt: @hunt,
      lip: @lip,
      posture: @posture,
      specks: @specks,
    }
  }
}

pub fn World.can_undo(self) -> Bool { @checkpoint is not none }

// Takes back the latest step, if there's one to take back.
pub fn World.undo(edit self) {
  claim never panics
  claim not @can_undo()
  claim if not old @can_undo() { identical(self, old self) }

  // The crossing is as it was, with the boot left hanging. So is every hole and mound.
  claim if old @checkpoint is some(then) {
    @crossing.phase is :hanging(_)
      and identical((@crossing.ground, @lip), (then.crossing.ground, then.lip))
      and identical((@crossing.held, @crossing.other), (then.crossing.held, then.crossing.other))
      and (@crossing.tick, @crossing.walked, @crossing.slips)
        == (then.crossing.tick, then.crossing.walked, then.crossing.slips)
  }

  claim @crossing.ground.count() == (old @crossing).ground.count()

  // The bucket stays as it is, and a hunt counts just if it did before.
  claim if old @hunt is some(was) {
    @hunt is some(now)
      and (now.cockles.size, now.bucket) == (was.cockles.size, was.bucket)
      and (now.was_watched, now.stage) == (was.was_watched, was.stage)
  }

  // A cockle that's in the mud gets back its depth and its seconds, and no other changes at all.
  claim if old @checkpoint is some(then)
      and then.hunt is some(earlier)
      and old @hunt is some(was)
      and @hunt is some(now) {
    every k, cockle in was.cockles {
      (y, drawn) = (earlier.cockles[k].y, earlier.cockles[k].drawn)
      identical(
        now.cockles[k],
        if cockle.whereabouts == :mud { Cockle { ..cockle, y, drawn } } else { cockle },
      )
    }
  }

  then = @checkpoint.take() else return
  (@crossing, @lip, @posture, @specks) = (then.crossing, then.lip, then.posture, then.specks)
  @crossing.hang()
  if edit @hunt is some(hunt) and then.hunt is some(earlier) { hunt.rewind(earlier) }
}

fn World.time(self) -> F32 { in_seconds(@crossing.tick) }

fn World.bucket_hand(self) -> Vec2 { walker.bucket_hand(@posture, @time()) }

// The bucket grows as the view draws back, or it would be a speck on a phone.
fn World.bucket_scale(self) -> F32 { 1.0 + smoothstep(100.0, 320.0, @camera.width) }

// What the walker would do next, if left alone.
pub fn World.walkers_tug(self) -> Tug {
  if @hunt is some(hunt) { forager.tug(@crossing, hunt) } else { autopilot.tug(@crossing) }
}

pub fn World.note_watched(edit self) {
  if edit @hunt is some(hunt) { hunt.note_watched() }
}

pub fn World.readout(self) -> Readout {
  claim never panics

  // Nobody is told just to hold on once a boot has been stuck for eight seconds, or is asked
  // "Still stuck?" any sooner.
  claim if result.hint is :sand | :slow_sand {
    @crossing.phase is :stuck
      and (result.hint == :sand) == (@crossing.tick - @crossing.since < 8 * 60)
  }

  Readout.of(@crossing, @tug, hunt: @hunt)
}

pub fn World.next_flat(edit self) { @start(@crossing.seed +% 1, @hunt is not none) }

pub fn World.toggle_hunting(edit self) { @start(@crossing.seed, @hunt is none) }

// A plain crossing starts at the same time of day and state of the tide.
fn World.start(edit self, seed: u16, is_hunt: Bool) {
  self = if is_hunt { World.hunting(seed) } else { World(seed, tick: @crossing.tick) }
}

// Whether the crossing ended long enough ago for a watcher to have seen the holes close.
pub fn World.is_stale(self) -> Bool {
  @crossing.is_over() and @crossing.ticks_in_phase() > 25 * ticks_per_second
}

fn World.scene(self, width: F32, height: F32) -> Scene {
  time = @time()
  view = @camera.view(width / height)
  Scene {
    view,
    pixel: view.size.y / height,
    time,
    seed: @crossing.seed,
    tide: tide.level(@crossing.tick),
    evening: scene.evening_at(time),
  }
}

pub fn World.draw(self, canvas: HTMLCanvasElement) {
  var frame = Frame.new(canvas)
  scene = @scene(F32(frame.width), F32(frame.height))
  cut = Cutaway.of(edit frame, @crossing.ground, @crossing.pressures, @lip)
  frame.render_to_screen(black, (edit pass) => {
    pass.camera = scene.view
    pass.fill(pixel => backdrop.color_at(pixel.position_2d(), scene))
    stroke.draw(edit pass, birds.strokes(scene) + shore.strokes(scene), scene)
    cut.draw(edit pass, scene)
    @draw_walker(edit pass, scene)
    stroke.draw(edit pass, @specks.strokes() + @hunt_strokes(), scene)
    if not @crossing.is_foot_out() and not @crossing.is_over() {
      stroke.draw(edit pass, tether.strokes(@crossing.held, @tug), scene)
    }
  })
}

// These go over the boots and the specks, so that neither hides a cockle.
fn World.hunt_strokes(self) -> List<Stroke> {
  hunt = @hunt else return []
  cockles.strokes(hunt, @crossing, @time())
    + @bucket.strokes(hunt, @bucket_hand(), @bucket_scale())
    + @bucket.flight_strokes(@bucket_hand())
}

// The legs take turns to be held, and the one that's held first is the nearer.
fn World.draw_walker(self, edit pass: RenderPass, scene: Scene) {
  is_near_held = @crossing.strides % 2 == 0
  stroke.draw(
    edit pass,
    walker.arm(@posture, scene.time, true, is_carrying: @hunt is not none),
    scene,
  )
  @draw_leg(edit pass, scene, not is_near_held, true)
  @draw_leg(edit pass, scene, is_near_held, false)
  stroke.draw(
    edit pass,
    walker.body(@posture, scene.time) + walker.arm(@posture, scene.time, false),
    scene,
  )
}

fn World.draw_leg(self, edit pass: RenderPass, scene: Scene, is_held: Bool, is_far: Bool) {
  pose = if is_held { @crossing.held.pose } else { @crossing.other.pose }
  lift = if is_held { @posture.foot_lift } else { 0.0 }
  look = BootLook { pose, dirt: min(4.0 + F32(@crossing.strides), 11.0) }

  // The near side of the boot turns clear, to show a foot that's on its way out.
  clearness = smoothstep(0.0, 0.6, lift)
  if clearness > 0.0 { look.draw(edit pass, scene) }
  stroke.draw(edit pass, walker.leg(pose, lift, @posture.hip, is_far), scene)
  BootLook { ..look, clearness }.draw(edit pass, scene)
}
