// A hunt for cockles. It only looks on at a crossing, so the mud behaves as it always does.
import ../flat/tide
import ../timing { ticks_per_second }
import ../walk/crossing { Crossing }
import ./cockle { Cockle }

// A hunt's crossing begins at this tick.
pub const first_tick = tide.comes_in - 90 * ticks_per_second

// The sea takes a cockle each time that it has covered the flat for this many more ticks.
const ticks_to_take = 5 * ticks_per_second

type Soaked = Int where 0 <= it <= ticks_to_take

pub type Stage = under_way | home | boot_lost

// `bucket` has the positions in `cockles` of those that are in it, in the order gathered. `slips`
// is the crossing's count as of the last tick, and `soaked` counts toward the sea's next cockle.
// `last_taken` is the tick at which the sea last took one.
pub type Hunt {
  pub readonly flat: u16,
  pub readonly cockles: List<Cockle>,
  pub readonly bucket: List<Size> = [],
  pub readonly stage: Stage = :under_way,
  pub readonly was_watched: Bool = false,
  slips: Size = 0,
  soaked: Soaked = 0,
  last_taken: Size = 0,
}
  // Each cockle has just one place, and the bucket lists just those that are in it, once each.
  claim every k in @bucket { k < @cockles.size }
  claim every k, cockle in @cockles { (cockle.whereabouts == :bucket) == @bucket.has(k) }
  claim every later in 0..@bucket.size {
    every earlier in 0..later { @bucket[earlier] != @bucket[later] }
  }

pub fn Hunt.new(flat: u16, take cockles: List<Cockle>) -> Hunt {
  require cockles.all(cockle => cockle.whereabouts == :mud and cockle.drawn == 0)

  Hunt { flat, cockles }
}

pub fn Hunt.worth(self) -> Int {
  @cockles.sum(cockle => if cockle.whereabouts == :bucket { Int(cockle.kind.worth) } else { 0 })
}

// The ticks of suction that have gone into all of the cockles, wherever they are now.
pub spec fn Hunt.ticks_drawn(self) -> Int { @cockles.sum(cockle => cockle.drawn) }

// The cockle that a boot in the air would reach.
pub fn Hunt.aimed_at(self, crossing: Crossing) -> Cockle? {
  :swinging(x) | :hanging(x) = crossing.phase else return none
  @cockles.first_where(cockle => cockle.is_reached_from(x))
}

// The cockle that the held boot has yet to draw up.
pub fn Hunt.wanted(self, crossing: Crossing) -> Cockle? {
  if crossing.phase is not :stuck | :slipped { return none }
  @cockles.first_where(
    cockle => cockle.is_reached_from(crossing.held.landed_at) and not cockle.is_up()
  )
}

// Watching a hunt that has ended can't have helped it.
pub fn Hunt.note_watched(edit self) {
  claim @was_watched == (old @was_watched or @stage == :under_way)

  if @stage == :under_way { @was_watched = true }
}

// Call this as the crossing goes back to when the hunt was `earlier`. Only the cockles that are in
// the mud go back, since a lost one never returns.
pub fn Hunt.rewind(edit self, earlier: Hunt) {
  require earlier.cockles.size == @cockles.size

  (@slips, @soaked) = (earlier.slips, earlier.soaked)
  for k, then in earlier.cockles {
    edit cockle = @cockles[k]
    if cockle.whereabouts == :mud { (cockle.y, cockle.drawn) = (then.y, then.drawn) }
  }
}

// Whether each cockle that's out of the mud had all of its suction by `earlier`.
pub spec fn Hunt.was_all_drawn_by(self, earlier: Hunt) -> Bool {
  @cockles.size == earlier.cockles.size and every k, cockle in @cockles {
    if cockle.whereabouts != :mud { cockle.drawn == earlier.cockles[k].drawn }
  }
}

spec fn is_same_cockle(was: Cockle, now: Cockle) -> Bool {
  now.kind == was.kind
    and now.x == was.x
    and (was.whereabouts == :mud or now.whereabouts != :mud)
    and (was.whereabouts != :lost or now.whereabouts == :lost)
}

pub spec fn is_still(was: Cockle, now: Cockle) -> Bool {
  now.drawn == was.drawn and identical(now.y, was.y)
}

spec fn has_enough_suction(cockle: Cockle, crossing: Crossing) -> Bool {
  crossing.hold.suction >= if cockle.kind == :small { 40 } else { 60 }
}

spec fn is_drawn(was: Cockle, now: Cockle, crossing: Crossing) -> Bool {
  was.is_reached_from(crossing.held.landed_at)
    and has_enough_suction(was, crossing)
    and now.drawn == was.drawn + 1
    and (now.y < was.y or identical(now.y, was.y))
}

// Call this after each tick of the crossing.
pub fn Hunt.advance(edit self, crossing: Crossing) {
  claim terminates
  claim never panics

  // No cockle is made, none goes back to the mud, and a lost one never returns.
  claim @cockles.size == old @cockles.size
  claim every k, was in old @cockles { is_same_cockle(was, @cockles[k]) }

  // One only rises under the boot that reaches it, with the suction that it needs, and never sinks.
  claim every k, was in old @cockles {
    is_still(was, @cockles[k]) or is_drawn(was, @cockles[k], crossing)
  }

  // A tick of suction only counts toward one of them.
  claim @ticks_drawn() <= (old self).ticks_drawn() + if crossing.hold.suction > 0 { 1 } else { 0 }

  // One only leaves the mud after two seconds of that, as that boot comes free.
  claim every k, was in old @cockles {
    if was.whereabouts == :mud and @cockles[k].whereabouts != :mud {
      was.drawn == 120
        and was.is_reached_from(crossing.held.landed_at)
        and crossing.phase is :swinging(_)
    }
  }

  // The cockle that the boot reaches does rise, and does leave the mud.
  spec reached =
    (old @cockles).find_where(cockle => cockle.is_reached_from(crossing.held.landed_at))
  claim if old @stage == :under_way and reached is some(k) {
    was = (old @cockles)[k]
    if was.drawn < 120 {
      if has_enough_suction(was, crossing) { @cockles[k].drawn == was.drawn + 1 }
    } else if crossing.phase is :swinging(_) {
      @cockles[k].whereabouts == :bucket
        or tide.covers_flat(crossing.tick)
        or crossing.slips != old @slips
    }
  }

  // A slip keeps the earlier half of the bucket, rounded down, and a lost boot keeps none.
  spec is_dry = old @stage == :under_way and not tide.covers_flat(crossing.tick)
  claim if is_dry and crossing.phase == :slipped and crossing.slips != old @slips {
    @bucket == (old @bucket)[..old @bucket.size / 2]
  }

  claim if old @stage == :under_way and crossing.phase == :boot_lost { @bucket.is_empty() }

  // Only those and the tide take any, and nothing changes once the hunt has ended.
  claim if is_dry and crossing.slips == old @slips and crossing.phase != :boot_lost {
    every k, was in old @cockles {
      (@cockles[k].whereabouts == :lost) == (was.whereabouts == :lost)
    }
  }

  claim if old @stage != :under_way { identical(self, old self) }
  claim if old @stage == :under_way { (@stage == :home) == (crossing.phase == :across) }
  claim @flat == old @flat and @was_watched == old @was_watched

  if @stage != :under_way { return }
  @work_on_cockle(crossing)
  if crossing.slips != @slips { @keep_first(@bucket.size / 2) }
  @slips = crossing.slips
  match crossing.phase {
    :across => @stage = :home
    :boot_lost => {
      @keep_first(0)
      @stage = :boot_lost
    }
    else => if tide.covers_flat(crossing.tick) { @soak(crossing.tick) }
  }
}

fn Hunt.work_on_cockle(edit self, crossing: Crossing) {
  k = @cockles.find_where(cockle => cockle.is_reached_from(crossing.held.landed_at)) else return
  edit cockle = @cockles[k]
  if not cockle.is_up() {
    if crossing.hold.suction >= cockle.kind.need { cockle.rise(crossing.held.pose.at.y) }
  } else if crossing.phase is :swinging(_) {
    cockle.whereabouts = :bucket
    @bucket.push(k)
  }
}

fn Hunt.soak(edit self, tick: Size) {
  if @soaked == ticks_to_take {
    // After an Undo the same seconds come round again, and the sea may have had their cockle.
    if tick > @last_taken and not @bucket.is_empty() {
      @lose_latest()
      @last_taken = tick
    }

    @soaked = 0
  }

  @soaked += 1
}

fn Hunt.keep_first(edit self, count: Size) {
  for _ in count..@bucket.size { @lose_latest() }
}

fn Hunt.lose_latest(edit self) {
  if @bucket.pop() is some(k) { @cockles[k].whereabouts = :lost }
}
