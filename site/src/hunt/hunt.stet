// A hunt for cockles. It only looks on at a crossing, so the mud behaves as it always does.
import ../flat/tide
import ../walk/crossing { Crossing }
import ./cockle { Cockle }

// A hunt's crossing begins at this tick.
pub const first_tick = tide.comes_in - 90 * 60

// The sea takes a cockle each time that it has covered the flat for this many more steps.
const steps_to_take = 5 * 60

type Soaked = Int where 0 <= it <= steps_to_take

pub type Stage = under_way | home | boot_lost

// `bucket` has the positions in `cockles` of those that are in it, in the order gathered. `slips`
// is the crossing's count as of the last step, and `soaked` counts toward the sea's next cockle.
pub type Hunt {
  pub readonly flat: u16,
  pub readonly cockles: List<Cockle>,
  pub readonly bucket: List<Size> = [],
  pub readonly stage: Stage = :under_way,
  pub readonly was_watched: Bool = false,
  slips: Size = 0,
  soaked: Soaked = 0,
}
  // Each cockle has just one place, and the bucket lists just those that are in it, once each.
  claim every k in @bucket { k < @cockles.size }
  claim every k, cockle in @cockles { (cockle.place == :bucket) == @bucket.has(k) }
  claim every later in 0..@bucket.size {
    every earlier in 0..later { @bucket[earlier] != @bucket[later] }
  }

pub fn Hunt.new(flat: u16, take cockles: List<Cockle>) -> Hunt {
  require cockles.all(cockle => cockle.place == :mud)

  Hunt { flat, cockles }
}

pub fn Hunt.worth(self) -> Int {
  @cockles.sum(cockle => if cockle.place == :bucket { Int(cockle.kind.worth) } else { 0 })
}

// The cockle that the swinging boot would reach.
pub fn Hunt.aimed_at(self, crossing: Crossing) -> Cockle? {
  :swinging(x) = crossing.phase else return none
  @cockles.first_where(cockle => cockle.is_reached_from(x))
}

// The cockle that the held boot has yet to draw up.
pub fn Hunt.wanted(self, crossing: Crossing) -> Cockle? {
  if crossing.phase is not :stuck | :slipped { return none }
  @cockles.first_where(
    cockle => cockle.is_reached_from(crossing.held.landed_at) and not cockle.is_up()
  )
}

// Watching a hunt that has ended can't have helped it.
pub fn Hunt.note_watched(edit self) {
  if @stage == :under_way { @was_watched = true }
}

// Call this after each step of the crossing.
pub fn Hunt.step(edit self, crossing: Crossing) {
  if @stage != :under_way { return }
  @work_on_cockle(crossing)
  if crossing.slips != @slips { @keep_first(@bucket.size / 2) }
  @slips = crossing.slips
  match crossing.phase {
    :across => @stage = :home
    :boot_lost => {
      @keep_first(0)
      @stage = :boot_lost
    }
    else => if tide.covers_flat(crossing.tick) { @soak() }
  }
}

fn Hunt.work_on_cockle(edit self, crossing: Crossing) {
  k = @cockles.find_where(cockle => cockle.is_reached_from(crossing.held.landed_at)) else return
  edit cockle = @cockles[k]
  if not cockle.is_up() {
    if crossing.hold.suction >= cockle.kind.need { cockle.rise(crossing.held.pose.at.y) }
  } else if crossing.phase is :swinging(_) {
    cockle.place = :bucket
    @bucket.push(k)
  }
}

fn Hunt.soak(edit self) {
  if @soaked == steps_to_take {
    @lose_latest()
    @soaked = 0
  }

  @soaked += 1
}

fn Hunt.keep_first(edit self, count: Size) {
  for _ in count..@bucket.size { @lose_latest() }
}

fn Hunt.lose_latest(edit self) {
  if @bucket.pop() is some(k) { @cockles[k].place = :lost }
}
