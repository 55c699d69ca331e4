// Each flat's best catch.
import json { Json }
import ./hunt { Hunt }

// All twelve cockles are worth 20, so anything else that has been saved is nonsense.
type Best = Int where 1 <= it <= 20

pub type Bests { by_flat: Map<u16, Best> = Map() }
pub Bests is Json

pub fn Bests.new() -> Bests { Bests {} }

pub fn Bests.on(self, flat: u16) -> Int? {
  best = try @by_flat.get(flat)
  Int(best)
}

// Returns whether the hunt has set a new best.
pub fn Bests.record(edit self, hunt: Hunt) -> Bool {
  if hunt.stage != :home or hunt.was_watched { return false }
  if hunt.worth() <= (@on(hunt.flat) else 0) { return false }
  @by_flat[hunt.flat] = hunt.worth()
  true
}
