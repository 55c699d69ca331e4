// Hunts for tests to play, and a player who gathers cockles.
import ../flat/terrain { Soil }
import ../helpers/tugs { pulling, rocking }
import ../walk/crossing { Crossing }
import ../walk/helpers { stuck_in }
import ../walk/leg { Tug }
import ./cockle { Cockle, Kind }
import ./hunt { Hunt, first_tick }
import ./layout

pub data Outing { crossing: Crossing, hunt: Hunt }

// A hunt for one cockle, on a level flat whose held boot has landed at 42.
pub fn over_one(soil: Soil, kind: Kind, x: Int) -> Outing {
  Outing { crossing: stuck_in(soil), hunt: Hunt(1, [Cockle { kind, x, y: 26.6 }]) }
}

pub fn on_flat(seed: u16) -> Outing {
  Outing { crossing: Crossing(seed, tick: first_tick), hunt: Hunt(seed, layout.lay(seed)) }
}

// Expects the bucket to gain nothing until a boot is free.
pub fn Outing.advance(edit self, tug: Tug) {
  worth = @hunt.worth()
  @crossing.advance(tug)
  @hunt.advance(@crossing)
  expect @hunt.worth() <= worth or @crossing.phase is :swinging(_)
}

// A player who aims at the best cockle in reach, draws it up by bursts, and then rocks.
pub fn gathering(outing: Outing) -> Tug {
  (crossing, hunt) = (outing.crossing, outing.hunt)
  ticks = crossing.ticks_in_phase()
  match crossing.phase {
    :stuck if hunt.wanted(crossing) is not none => pulling(if ticks % 90 < 30 { 82 } else { 50 })
    :stuck => rocking(crossing, 56)
    :swinging(_) => {
      from = crossing.other.pose.at.x
      in_reach = hunt.cockles.filter(cockle => 17.0 <= F32(cockle.x) - from <= 33.0)
      aim = in_reach.max_by(cockle => cockle.kind.worth).map(cockle => F32(cockle.x))
        else from + 25.0
      Tug { is_holding: ticks < 30, lean: ((aim - from - 25.0) / 5.0).clamp(-1.0, 1.0) }
    }
    else => Tug {}
  }
}
