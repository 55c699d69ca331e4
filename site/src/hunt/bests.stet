// Each flat's best catch.
import json { Json }
import ./hunt { Hunt }

// All twelve cockles are worth 20, so anything else that has been saved is nonsense.
type Best = Int where 1 <= it <= 20

pub type Bests { by_flat: Map<u16, Best> = Map() }
pub Bests is Json

pub fn Bests.new() -> Bests { Bests {} }

pub fn Bests.on(self, flat: u16) -> Int? {
  best = try @by_flat.get(flat)
  Int(best)
}

pub fn Bests.is_empty(self) -> Bool { @by_flat.is_empty() }

// The higher of the two bests on each flat.
pub fn Bests.joined(self, other: Bests) -> Bests {
  claim every flat: u16 {
    (result.on(flat) else 0) == max(@on(flat) else 0, other.on(flat) else 0)
  }

  var by_flat = copy @by_flat
  for flat, best in other.by_flat {
    if best > (@on(flat) else 0) { by_flat[flat] = best }
  }

  Bests { by_flat }
}

// The best on this flat, without those on any other.
pub fn Bests.only(self, flat: u16) -> Bests {
  claim every other: u16 {
    result.on(other) == if other == flat { @on(flat) } else { none }
  }

  var by_flat = Map<u16, Best>()
  if @by_flat.get(flat) is some(best) { by_flat[flat] = best }
  Bests { by_flat }
}

// Returns whether the hunt has set a new best.
pub fn Bests.record(edit self, hunt: Hunt) -> Bool {
  // A best never goes down.
  claim every flat, best in old @by_flat { (@on(flat) else 0) >= best }

  // Any that changes is the catch of this hunt, on that flat, brought home without Watch.
  claim every flat: u16 {
    if @on(flat) != old @on(flat) {
      result and flat == hunt.flat and hunt.stage == :home and not hunt.was_watched
    }
  }

  claim if result { @on(hunt.flat) == hunt.worth() }

  // Each such catch that's higher than the best does replace it, and a catch of 0 sets none.
  claim result
    == (hunt.stage == :home and not hunt.was_watched and hunt.worth() > (old @on(hunt.flat) else 0))

  if hunt.stage != :home or hunt.was_watched { return false }
  if hunt.worth() <= (@on(hunt.flat) else 0) { return false }
  @by_flat[hunt.flat] = hunt.worth()
  true
}
