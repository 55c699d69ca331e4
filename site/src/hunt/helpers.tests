// Hunts for tests to play, and ways to play them.
import ../flat/helpers { level }
import ../flat/terrain { Soil }
import ../walk/crossing { Crossing }
import ../walk/grip { Force }
import ../walk/leg { Tug }
import ./cockle { Cockle, Kind }
import ./hunt { Hunt }

pub data Outing { crossing: Crossing, hunt: Hunt }

// A level flat with the tide out, whose held boot has landed at 42.
pub fn over_one(soil: Soil, kind: Kind, x: Int) -> Outing {
  Outing { crossing: Crossing.over(level(soil), 1), hunt: Hunt(1, [Cockle { kind, x, y: 26.6 }]) }
}

pub fn Outing.step(edit self, tug: Tug) {
  @crossing.step(tug)
  @hunt.step(@crossing)
}

pub fn Outing.pull(edit self, pull: Force, steps: Int) {
  for _ in 0..steps { @step(Tug { is_holding: true, pull }) }
}

// Full strokes of a tenth of a second a side.
pub fn rocking(crossing: Crossing, pull: Force) -> Tug {
  Tug { is_holding: true, pull, lean: if crossing.tick / 6 % 2 == 0 { 1.0 } else { -1.0 } }
}

// Expects the bucket to stay as it is until the boot is free.
pub fn Outing.rock_free(edit self) {
  worth = @hunt.worth()
  for _ in 0..15 * 60 {
    @step(rocking(@crossing, 56))
    if @crossing.phase is :swinging(_) { return }
    expect @hunt.worth() == worth
  }

  panic("the boot didn't come free")
}
