// What one cell of the flat holds. Everything is counted in whole units, so that none is lost to
// rounding.
import ./grid

// This many units fill a cell.
pub const full = 10_000

// This many fill the whole grid.
pub const gridful = grid.size * full

// A cell only holds more than `full` for a moment, while it's being pushed aside. The limit is here
// because a page does sums faster on numbers that are known to be small. It leaves room for all of
// the flat to be in one cell, and for that to be sampled five times, so nothing can reach it.
pub type Units = Int where 0 <= it <= 5 * gridful

// Something that depends on the kind of mud, such as how soft it is.
pub type Property = Int where 0 <= it <= 3 * full

// Mud is a mixture of sand, ooze and clay. `boot` is the room that a boot takes up. Whatever room
// is left over is air.
pub data Cell {
  sand: Units = 0,
  ooze: Units = 0,
  clay: Units = 0,
  water: Units = 0,
  boot: Units = 0,
}

// A gap narrower than this is sealed by wet mud, so neither air nor running water gets through.
pub const narrowest_gap = full * 35 / 100

pub fn Cell.mud(self) -> Int { @sand + @ooze + @clay }

// The water that the mud can hold between its grains, where it takes up no room.
pub fn Cell.pores(self) -> Int { @mud() / 2 }

pub fn Cell.free_water(self) -> Int { max(@water - @pores(), 0) }

// The room that isn't taken by mud or by a boot.
pub fn Cell.gap(self) -> Int { max(full - @mud() - @boot, 0) }

pub fn Cell.air(self) -> Int { max(@gap() - @free_water(), 0) }

pub fn Cell.lets_air_through(self) -> Bool {
  // The claims about air rest on this, so it's spelled out: mud, boot and any water that the pores
  // can't hold fill no more than 65% of the cell.
  spec mud = @sand + @ooze + @clay
  claim result == (mud + @boot + max(@water - mud / 2, 0) <= 6500)

  @air() >= narrowest_gap
}

// How much has to leave before the rest fits.
pub fn Cell.overflow(self) -> Int { max(@mud() + @boot + @free_water() - full, 0) }

// Whether no cell has been given more than it had room for.
pub spec fn fits_as_well(before: [Cell], after: [Cell]) -> Bool {
  before.size == after.size and every at, cell in after { cell.overflow() <= before[at].overflow() }
}

// The average of three values, each weighted by how much of that kind of mud the cell has.
pub fn Cell.blend(self, sand: Property, ooze: Property, clay: Property) -> Int {
  claim 0 <= result <= max(sand, max(ooze, clay))

  (@sand * sand + @ooze * ooze + @clay * clay) / max(@mud(), 1)
}

// A fair sample of the cell's mud, with the water that's in that sample's pores.
pub fn Cell.scoop(self, amount: Units) -> Cell {
  require amount <= @mud()
  claim result.mud() == amount
  claim result.sand <= @sand and result.ooze <= @ooze and result.clay <= @clay
  claim result.water <= @water

  sand = share(@sand, amount, @mud())
  ooze = share(@ooze, amount - sand, @ooze + @clay)

  // Rounding mustn't leave more water behind than the remaining pores can hold.
  pore_water = min(@water, @pores())
  water = max(share(pore_water, amount, @mud()), pore_water - (@mud() - amount) / 2)
  Cell { sand, ooze, clay: amount - sand - ooze, water }
}

// How much of `part` goes along when `taken` is taken from `whole`.
fn share(part: Size, taken: Size, whole: Size) -> Size {
  require part <= whole and taken <= whole
  claim result <= part and result <= taken
  claim taken - result <= whole - part

  if whole == 0 { 0 } else { part * taken / whole }
}
