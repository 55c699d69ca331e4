// One walk across the flat, a tick at a time. It has no picture, and counts its own time.
import shading { vec2 }
import ../flat/air
import ../flat/grid
import ../flat/ground { Ground }
import ../flat/runoff
import ../flat/seep { Pressure }
import ../flat/slump
import ../flat/terrain
import ../flat/tide
import ../timing { in_seconds, ticks_per_second }
import ./boot { Pose }
import ./leg { Leg, Tug }
import ./stride
import ./suction { Hold }

// What the held leg is doing. `x` is where its boot will land. Only Undo leaves one hanging.
pub type Phase =
  | stuck
  | slipped
  | swinging(x: F32)
  | treading(x: F32)
  | hanging(x: F32)
  | across
  | boot_lost

// A foot can be put back twice, and the third slip loses the boot.
pub const most_slips = 3

// The x of each boot as a crossing begins. They're a middle stride apart, which puts the back one,
// that's held first, in the sand that every flat begins with.
pub const front_boot: F32 = 67.0
const back_boot = front_boot - (stride.shortest + stride.longest) / 2.0

// A foot that has slipped out stays out for at least this many ticks.
const wobble_ticks = ticks_per_second * 3 / 2

// The player has the `held` leg, and the walker stands on the `other`. `since` is the tick at which
// the phase began, and `walked` is the ticks that the crossing has taken, which the page's clock
// shows.
pub type Crossing {
  pub readonly seed: u16,
  pub readonly ground: Ground,
  pub readonly pressures: List<Pressure>,
  pub readonly held: Leg,
  pub readonly other: Leg,
  pub readonly hold: Hold = Hold {},
  pub readonly phase: Phase = :stuck,
  pub readonly tick: Size = 0,
  pub readonly since: Size = 0,
  pub readonly walked: Size = 0,
  pub readonly strides: Size = 0,
  pub readonly slips: Size = 0,
} where pressures.size == grid.size

// The `tick` that it begins at sets the state of the tide.
pub fn Crossing.new(seed: u16, tick: Size = 0) -> Crossing {
  claim result.since == result.tick

  Crossing { ..Crossing.starting_on(terrain.lay(seed), seed), tick, since: tick }
}

// Begins with both boots already stuck.
pub fn Crossing.starting_on(take ground: Ground, seed: u16) -> Crossing {
  held = plant(edit ground, back_boot, Pose { at: vec2(0.0, -50.0) })
  other = plant(edit ground, front_boot, held.pose)
  Crossing { seed, pressures: List.filled(grid.size, 0), ground, held, other }
}

fn plant(edit ground: Ground, x: F32, other: Pose) -> Leg {
  var leg = Leg {
    pose: Pose { at: vec2(x, terrain.level - 4.0) },
    landed_at: x,
    bed: stride.bed(ground, x),
  }

  var tick = 0
  while not stride.tread(edit leg, edit ground, x, other) {
    slump.advance(edit ground, tick)
    tick += 1
  }

  leg
}

pub fn Crossing.ticks_in_phase(self) -> Int { @tick - @since }

pub fn Crossing.seconds_in_phase(self) -> F32 { in_seconds(@ticks_in_phase()) }

pub fn Crossing.is_over(self) -> Bool { @phase is :across | :boot_lost }

pub fn Crossing.is_in_air(self) -> Bool { @phase is :swinging(_) | :hanging(_) }

pub fn Crossing.is_foot_out(self) -> Bool { @phase is :slipped | :boot_lost }

pub spec fn Crossing.has_air(self) -> Bool { suction.is_vented(@ground, @held.pose.sole()) }

// The hold and the pressures are worked out after everything has moved, so that air breaks the
// suction in the same tick.
pub fn Crossing.advance(edit self, tug: Tug) {
  claim terminates
  claim never panics except [count_up]

  // Not a unit of sand, ooze, clay or water is lost or made.
  claim @ground.count() == (old @ground).count()

  // The water's total includes the sea, so it can't show a leak. These rule one out: only the tide
  // takes water away, and only the tide and the bed of sand bring any.
  claim never uses Ground.drain_to_sea except [tide.advance]
  claim never uses Ground.draw_from_sea except [tide.advance, seep.soak_bed]

  // There's no suction once air has a path to the sole. Until then, it takes all of the pull that
  // the mud's drag doesn't.
  claim if @has_air() or @phase is not :stuck { @hold.suction == 0 }
  claim if not @has_air() and @phase is :stuck {
    @hold.suction == max(@held.pull(tug) - @held.drag(@ground), 0)
  }

  // The mud only gives up a boot that has air or water under its sole, as the tick begins or ends.
  // There's no other way for one to move on.
  claim if @phase is :swinging(_) and old @phase is not :swinging(_) | :hanging(_) {
    old @hold.vent is not none or @has_air() or suction.is_flooded(@ground, @held.pose.sole())
  }

  claim if old @phase is :stuck | :slipped {
    @phase is :stuck | :slipped | :boot_lost | :swinging(_)
  }

  // A stuck boot's time is counted from when it was taken up or its foot went back, pulled or not.
  claim @tick == old @tick + 1
  claim if @phase is :stuck {
    @since == if old @phase is :stuck { old @since } else { @tick }
  }

  // No tick leaves a boot hanging. One that is stays put, with the clock running, until it's held.
  claim (@phase is :hanging(_)) == (old @phase is :hanging(_) and not tug.is_holding)
  claim if @phase is :hanging(_) {
    identical(@held.pose, old @held.pose) and @walked == old @walked + 1
  }

  // A boot that's in the air stays there while it's held, and only leaves by starting down.
  claim if (old self).is_in_air() {
    @is_in_air() or (@phase is :treading(_) and not tug.is_holding)
  }

  // The vent, which lets the boot rise, is a real path of air. It's there whenever one is.
  claim (@hold.vent is not none) == (@has_air() and @phase is :stuck)
  claim if @hold.vent is some(path) { air.is_path(@ground, @held.pose.sole(), path) }

  // The pressures, which the picture shows, are never behind the suction. With none, they're those
  // of a flat that nobody is pulling on.
  claim if @hold.suction == 0 { @pressures == seep.pressures(@ground, [], 0) }
  claim if @hold.suction > 0 {
    every at in suction.hollow(@ground, @held.pose.sole()) { @pressures[at] == @hold.pressure() }
  }

  // The water seeps by those pressures, so nothing draws on it once the suction has gone.
  claim before seep.advance(_, field) { field == old @pressures }

  // The foot only comes out, and a boot is only lost, in a tick when the pull exceeds the grip.
  claim if @is_foot_out() and not (old self).is_foot_out() { tug.pull > @held.foot.grip }
  claim if @slips != old @slips { tug.pull > @held.foot.grip }
  claim if @phase == :boot_lost and old @phase != :boot_lost { tug.pull > @held.foot.grip }

  // A held pull that does exceed the grip slides the heel, unless air is under the sole.
  claim if old @phase is :stuck
      and @phase is :stuck
      and not @has_air()
      and tug.is_holding
      and tug.pull > @held.foot.grip {
    @held.foot.slide > old @held.foot.slide
  }

  // Slips are counted one at a time, the third loses the boot, and a crossing that's over stays so.
  claim if @slips != old @slips {
    @slips == old @slips + 1 and @phase == if @slips < 3 { :slipped } else { :boot_lost }
  }

  claim if (old self).is_over() { @phase == old @phase }

  // A player is never punished for a gentle pull, or for any pull once air is under the sole.
  claim if tug.pull <= 48 or @has_air() { @slips == old @slips }

  // Letting go always saves the foot, whatever is left of the pull.
  claim if not tug.is_holding { @slips == old @slips }
  claim if not tug.is_holding and old @phase is :stuck { @held.foot.slide <= old @held.foot.slide }

  count_up(edit @tick)
  if not @is_over() { count_up(edit @walked) }
  seep.advance(edit @ground, @pressures)
  @move_leg(tug)
  @move_ground()
  @take_strain(tug)
  hollow = if @hold.suction > 0 { suction.hollow(@ground, @held.pose.sole()) } else { [] }
  @pressures = seep.pressures(@ground, hollow, @hold.pressure())
}

// This is the one place where a tick may panic, which would take 38 million years of play.
pub fn count_up(edit count: Size) { count += 1 }

// Stops a boot that has only just started down.
pub fn Crossing.hang(edit self) {
  claim @phase is :hanging(_)
  claim identical(self, Crossing { ..old self, phase: @phase, since: @since })

  :treading(x) = @phase else panic("only a boot that's starting down can be left hanging")
  @enter(:hanging(x))
}

fn Crossing.enter(edit self, phase: Phase) { (@phase, @since) = (phase, @tick) }

fn Crossing.move_leg(edit self, tug: Tug) {
  // A boot pushes water aside within the grid, and sends none to the sea.
  claim @ground.sea == old @ground.sea

  match @phase {
    :stuck => @wiggle(tug)
    :slipped => if not tug.is_holding and @ticks_in_phase() >= wobble_ticks {
      @held.foot.put_back()
      @enter(:stuck)
    }
    :swinging(x) => @swing(tug, x)
    :treading(x) => if stride.tread(edit @held, edit @ground, x, @other.pose) { @change_legs() }
    :hanging(x) => if tug.is_holding {
      @enter(:swinging(x))
      @swing(tug, x)
    }
    :across | :boot_lost => {}
  }
}

fn Crossing.wiggle(edit self, tug: Tug) {
  @held.rock(edit @ground, tug.lean, @other.pose)
  @held.lift(edit @ground, @hold, @held.pull(tug), @other.pose)
}

// The player steers the boot for as long as they hold it, and it lands where they let go.
fn Crossing.swing(edit self, tug: Tug, aim: F32) {
  x = if tug.is_holding { stride.landing(@other.pose, tug.lean) } else { aim }
  @phase = :swinging(x)
  if stride.swing(edit @held, edit @ground, x, @other.pose) and not tug.is_holding {
    (@held.landed_at, @held.bed) = (x, stride.bed(@ground, x))
    @enter(:treading(x))
  }
}

fn Crossing.change_legs(edit self) {
  swap(edit @held, edit @other)
  count_up(edit @strides)
  @enter(if stride.is_ashore(@held.pose) { :across } else { :stuck })
}

fn Crossing.move_ground(edit self) {
  runoff.advance(edit @ground, @tick)
  slump.advance(edit @ground, @tick)
  tide.advance(edit @ground, @seed, @tick)
}

fn Crossing.take_strain(edit self, tug: Tug) {
  if @is_foot_out() {
    @hold = Hold {}
    return
  }

  had_air = @hold.vent is not none
  @hold = if @phase is :stuck {
    suction.hold(@ground, @held.pose.sole(), @held.pull(tug), @held.drag(@ground))
  } else {
    Hold {}
  }

  if @phase is :stuck and @is_free(had_air) {
    @hold = Hold {}
    @enter(:swinging(stride.landing(@other.pose, 0.0)))
  }

  @held.foot.strain(@hold.tension)
  if not @held.foot.is_out() { return }
  count_up(edit @slips)
  @hold = Hold {}
  @enter(if @slips < most_slips { :slipped } else { :boot_lost })
}

// A bank can be low while the sole is still sealed, so being level with it isn't enough. The air
// that lifted a boot in this tick counts, even if the same stroke has pinched the crack shut.
fn Crossing.is_free(self, had_air: Bool) -> Bool {
  @held.is_up(@ground)
    and (had_air or @hold.vent is not none or suction.is_flooded(@ground, @held.pose.sole()))
}
