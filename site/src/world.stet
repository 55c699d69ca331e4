// The game as a whole: a crossing, any hunt on it, and the animation that follows them. app.stet
// calls these methods, undo.stet takes back a step, and picture/drawing.stet draws the result.
import ./hunt/cockle { Cockle }
import ./hunt/forager
import ./hunt/hunt { Hunt, first_tick, is_still }
import ./hunt/layout
import ./picture/animation { Animation }
import ./readout { Readout }
import ./timing { ticks_per_second }
import ./walk/autopilot
import ./walk/crossing { Crossing, count_up }
import ./walk/leg { Tug }

part undo

// `tug` is the one that the latest tick was given.
pub type World {
  pub readonly crossing: Crossing,
  pub readonly hunt: Hunt? = none,
  pub readonly tug: Tug = Tug {},
  pub readonly animation: Animation,
  checkpoint: Checkpoint? = none,
}
  // There's only a step to undo until the next boot comes free, or the crossing ends.
  claim if @checkpoint is some(then) {
    then.crossing.phase is :treading(_) and @crossing.phase is :treading(_) | :stuck | :slipped
  }
  // Going back to it can't lose a unit of mud or water, or make one.
  claim if @checkpoint is some(then) { then.crossing.ground.count() == @crossing.ground.count() }
  // Every second of suction that has gone into a cockle is on the clock, now and after an Undo.
  claim is_paid_for(@hunt, @crossing)
  claim if @checkpoint is some(then) { is_paid_for(then.hunt, then.crossing) }
  // Gathering a cockle frees the boot, so Undo never gives back the seconds of a gathered one.
  claim if @checkpoint is some(then) and @hunt is some(now) {
    then.hunt is some(earlier) and now.was_all_drawn_by(earlier)
  }

spec fn is_paid_for(hunt: Hunt?, crossing: Crossing) -> Bool {
  if hunt is some(it) { it.ticks_drawn() <= crossing.walked } else { true }
}

pub fn World.new(seed: u16, tick: Size = 0) -> World {
  crossing = Crossing(seed, tick: tick)
  World { animation: Animation.of(crossing), crossing }
}

pub fn World.hunting(seed: u16) -> World {
  World { ..World(seed, tick: first_tick), hunt: Hunt(seed, layout.lay(seed)) }
}

// Moves on by one tick.
pub fn World.advance(edit self, tug: Tug) {
  claim terminates
  claim never panics except [count_up]

  // The page says "Air is in!" just when it is, unless it has to warn that the heel is slipping.
  claim (@readout().hint == :vented)
    == (@crossing.has_air() and @crossing.phase is :stuck and @crossing.held.foot.slide == 0)

  // Its gauge shows no suction once air is in.
  claim if @crossing.has_air() { @readout().suction == 0 }

  // A slip is never counted for a pull that's within the grip that's marked on the gauge.
  claim if @readout().slips != old @crossing.slips { tug.pull > @readout().grip }

  // No cockle moves while air is under the sole.
  claim if @crossing.has_air() and old @hunt is some(was) and @hunt is some(now) {
    every k, cockle in was.cockles { is_still(cockle, now.cockles[k]) }
  }

  // What Undo goes back to is noted as a boot starts down, and kept for as long as it may be used.
  claim if old @crossing.phase is :swinging(_) and @crossing.phase is :treading(_) {
    @checkpoint is some(then)
      and identical((then.crossing, then.hunt, then.animation), (@crossing, @hunt, @animation))
  }

  claim if old @crossing.phase is :treading(_) | :stuck | :slipped
      and @crossing.phase is :treading(_) | :stuck | :slipped {
    identical(@checkpoint, old @checkpoint)
  }

  was_in_air = @crossing.is_in_air()
  @tug = tug
  @crossing.advance(tug)
  if edit @hunt is some(hunt) { hunt.advance(@crossing) }
  @animation.follow(@crossing, @hunt, tug)
  update_checkpoint(edit @checkpoint, @crossing, @hunt, @animation, was_in_air)
}

// What the walker would do next, if left alone.
pub fn World.walkers_tug(self) -> Tug {
  if @hunt is some(hunt) { forager.tug(@crossing, hunt) } else { autopilot.tug(@crossing) }
}

pub fn World.note_watched(edit self) {
  if edit @hunt is some(hunt) { hunt.note_watched() }
}

pub fn World.readout(self) -> Readout {
  claim never panics

  // Nobody is told just to hold on once a boot has been stuck for eight seconds, or is asked
  // "Still stuck?" any sooner.
  claim if result.hint is :sand | :slow_sand {
    @crossing.phase is :stuck
      and (result.hint == :sand) == (@crossing.tick - @crossing.since < 8 * 60)
  }

  Readout.of(@crossing, @tug, hunt: @hunt)
}

pub fn World.next_flat(edit self) { @start(@crossing.seed +% 1, is_hunt: @hunt is not none) }

pub fn World.toggle_hunting(edit self) { @start(@crossing.seed, is_hunt: @hunt is none) }

// A plain crossing starts at the same time of day and state of the tide.
fn World.start(edit self, seed: u16, is_hunt: Bool) {
  self = if is_hunt { World.hunting(seed) } else { World(seed, tick: @crossing.tick) }
}

// Whether the crossing ended long enough ago for a watcher to have seen the holes close.
pub fn World.is_stale(self) -> Bool {
  @crossing.is_over() and @crossing.ticks_in_phase() > 25 * ticks_per_second
}
