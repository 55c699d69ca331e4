// The tide comes in over the flat from behind the cut, and goes out again, leaving the holes full.
import math { tau }
import ../timing { ticks_per_second }
import ./cell { Cell, full }
import ./grid { Column, Place }
import ./ground { Ground }
import ./terrain

// The number of ticks from one high tide to the next.
pub const period = 200 * ticks_per_second

// A tick only visits one column in this many.
const turns = 8

// The y of the sea's surface. It's going out at first, and is over the flat for a fifth of the
// time.
pub fn level(tick: Size) -> F32 {
  phase = F32(tick % period) / F32(period) + 0.3
  terrain.level + 9.0 - (phase * tau).cos() * 11.5
}

// The first tick of each period at which the sea is over the flat, and the first after that at
// which it isn't.
pub const comes_in = first_tick(0, is_covered: true)
const goes_out = first_tick(comes_in, is_covered: false)

fn first_tick(from: Size, is_covered: Bool) -> Size {
  var tick = from
  while (level(tick) < terrain.level) != is_covered { tick += 1 }
  tick
}

pub fn covers_flat(tick: Size) -> Bool { comes_in <= tick % period < goes_out }

// The number of ticks until the sea covers the flat, which is 0 while it does.
pub fn ticks_until_in(tick: Size) -> Size {
  if covers_flat(tick) { 0 } else { (comes_in - tick % period).floor_mod(period) }
}

// Whether there's no solid mud or boot in a cell, or anywhere above it.
spec fn is_under_sky(cells: [Cell], at: Place) -> Bool {
  every row in 0..=grid.row_of(at) { cells[grid.place(grid.column_of(at), row)].gap() > 0 }
}

// Whether all that has come or gone is water, with none taken from the pores and none forced in.
spec fn is_washed(before: Cell, after: Cell) -> Bool {
  after == Cell { ..before, water: after.water }
    and after.water >= min(before.water, before.pores())
    and after.overflow() <= before.overflow()
}

// The tide can't reach under a boot, or into anything that's buried.
spec fn is_only_washed(before: [Cell], after: [Cell]) -> Bool {
  before.size == grid.size and after.size == grid.size and every at: Place {
    is_washed(before[at], after[at]) and (after[at] == before[at] or is_under_sky(before, at))
  }
}

pub fn advance(edit ground: Ground, seed: u16, tick: Size) {
  claim is_only_washed(old ground.cells, ground.cells)

  sea = level(tick)
  for column in tick % turns..grid.columns by turns {
    wash(edit ground, column, sea, terrain.surface(seed, F32(column) + 0.5) + 1.5)
  }
}

// The sea can only come and go above `rim`, so what's in a hole below that stays there.
fn wash(edit ground: Ground, column: Column, sea: F32, rim: F32) {
  claim is_only_washed(old ground.cells, ground.cells)

  for row in 0..=grid.row_at(rim) {
    invariant every above in 0..row { (old ground).at(column, above).gap() > 0 }

    (at, here) = (grid.place(column, row), ground.at(column, row))
    if here.gap() == 0 { return }
    air_above_sea = ((min(sea, rim) - F32(row)) * F32(full)).to_int_clamped(0, full)
    if here.air() < air_above_sea {
      ground.drain_to_sea(at, min(air_above_sea - here.air(), here.free_water()))
    } else if sea < rim {
      ground.draw_from_sea(at, here.air() - air_above_sea)
    }
  }
}
