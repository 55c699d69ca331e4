// Hunts for tests to play, and ways to play them.
import ../flat/helpers { level }
import ../flat/terrain { Soil }
import ../walk/crossing { Crossing }
import ../walk/grip { Force }
import ../walk/leg { Tug }
import ./cockle { Cockle, Kind }
import ./hunt { Hunt, first_tick }
import ./layout

pub data Outing { crossing: Crossing, hunt: Hunt }

// A level flat with the tide out, whose held boot has landed at 42.
pub fn over_one(soil: Soil, kind: Kind, x: Int) -> Outing {
  Outing {
    crossing: Crossing.starting_on(level(soil), 1),
    hunt: Hunt(1, [Cockle { kind, x, y: 26.6 }]),
  }
}

pub fn on_flat(seed: u16) -> Outing {
  Outing { crossing: Crossing(seed, tick: first_tick), hunt: Hunt(seed, layout.lay(seed)) }
}

pub fn Outing.advance(edit self, tug: Tug) {
  @crossing.advance(tug)
  @hunt.advance(@crossing)
}

pub fn Outing.pull(edit self, pull: Force, ticks: Int) {
  for _ in 0..ticks { @advance(Tug { is_holding: true, pull }) }
}

// Full strokes of a tenth of a second a side.
pub fn rocking(crossing: Crossing, pull: Force) -> Tug {
  Tug { is_holding: true, pull, lean: if crossing.tick / 6 % 2 == 0 { 1.0 } else { -1.0 } }
}

// Expects the bucket to stay as it is until the boot is free.
pub fn Outing.rock_free(edit self) {
  worth = @hunt.worth()
  for _ in 0..15 * 60 {
    @advance(rocking(@crossing, 56))
    if @crossing.phase is :swinging(_) { return }
    expect @hunt.worth() == worth
  }

  panic("the boot didn't come free")
}

pub fn Outing.finish(edit self, tug: fn(Outing) -> Tug) {
  while not @crossing.is_over() and @crossing.walked < 180 * 60 { @advance(tug(self)) }
}

// A player who aims at the best cockle in reach, draws it up by bursts, and then rocks.
pub fn gathering(outing: Outing) -> Tug {
  (crossing, hunt) = (outing.crossing, outing.hunt)
  ticks = crossing.ticks_in_phase()
  match crossing.phase {
    :stuck if hunt.wanted(crossing) is not none => Tug {
      is_holding: true,
      pull: if ticks % 90 < 30 { 82 } else { 50 },
    }
    :stuck => rocking(crossing, 56)
    :swinging(_) => {
      from = crossing.other.pose.at.x
      in_reach = hunt.cockles.filter(cockle => 17.0 <= F32(cockle.x) - from <= 33.0)
      aim = in_reach.max_by(cockle => cockle.kind.worth).map(cockle => F32(cockle.x))
        else from + 25.0
      Tug { is_holding: ticks < 30, lean: ((aim - from - 25.0) / 5.0).clamp(-1.0, 1.0) }
    }
    else => Tug {}
  }
}
