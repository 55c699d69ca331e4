// A hunt for cockles. It only looks on at a crossing, so the mud behaves as it always does.
import ../walk/crossing { Crossing }
import ./cockle { Cockle }

// `bucket` has the positions in `cockles` of those that are in it, in the order gathered.
pub type Hunt {
  pub readonly flat: u16,
  pub readonly cockles: List<Cockle>,
  pub readonly bucket: List<Size> = [],
}
  // Each cockle has just one place, and the bucket lists just those that are in it, once each.
  claim every k in @bucket { k < @cockles.size }
  claim every k, cockle in @cockles { (cockle.place == :bucket) == @bucket.has(k) }
  claim every later in 0..@bucket.size {
    every earlier in 0..later { @bucket[earlier] != @bucket[later] }
  }

pub fn Hunt.new(flat: u16, take cockles: List<Cockle>) -> Hunt {
  require cockles.all(cockle => cockle.place == :mud)

  Hunt { flat, cockles }
}

pub fn Hunt.worth(self) -> Int {
  @cockles.sum(cockle => if cockle.place == :bucket { Int(cockle.kind.worth) } else { 0 })
}

// The cockle that the held boot has yet to draw up.
pub fn Hunt.wanted(self, crossing: Crossing) -> Cockle? {
  if crossing.phase is not :stuck | :slipped { return none }
  @cockles.first_where(
    cockle => cockle.is_reached_from(crossing.held.landed_at) and not cockle.is_up()
  )
}

// Call this after each step of the crossing.
pub fn Hunt.step(edit self, crossing: Crossing) {
  k = @cockles.find_where(cockle => cockle.is_reached_from(crossing.held.landed_at)) else return
  edit cockle = @cockles[k]
  if not cockle.is_up() {
    if crossing.hold.suction >= cockle.kind.need { cockle.rise(crossing.held.pose.at.y) }
  } else if crossing.phase is :swinging(_) {
    cockle.place = :bucket
    @bucket.push(k)
  }
}
