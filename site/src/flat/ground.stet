// All of the flat's mud and water. Other modules can only change a Ground through these methods, so
// whatever they do, they can't lose a unit or make one.
import ./cell { Cell, Units, gridful }
import ./grid { Column, Place, Row }

// There's no more mud than fills the grid. Nor is there more water, apart from the sea's.
pub data Stock { sand: Size, ooze: Size, clay: Size, water: Size }
  where sand + ooze + clay <= gridful and water <= gridful + sea_at_first

// `sea` is the water that's out of the picture. `stock` is what there was to begin with.
pub type Ground {
  pub readonly cells: List<Cell>,
  pub readonly sea: Size,
  pub readonly stock: Stock,
} where cells.size == grid.size
  claim @cells.sum(cell => cell.sand) == @stock.sand
  claim @cells.sum(cell => cell.ooze) == @stock.ooze
  claim @cells.sum(cell => cell.clay) == @stock.clay
  claim @cells.sum(cell => cell.water) + @sea == @stock.water

// The sea begins with enough water to fill every cell.
const sea_at_first = gridful

pub fn Ground.new(take cells: List<Cell>) -> Ground {
  require cells.size == grid.size

  stock = Stock {
    sand: cells.sum(cell => cell.sand),
    ooze: cells.sum(cell => cell.ooze),
    clay: cells.sum(cell => cell.clay),
    water: cells.sum(cell => cell.water) + sea_at_first,
  }

  Ground { cells, sea: sea_at_first, stock }
}

// Counts everything afresh, for claims about it.
pub spec fn Ground.count(self) -> (Int, Int, Int, Int) {
  (
    @cells.sum(cell => cell.sand),
    @cells.sum(cell => cell.ooze),
    @cells.sum(cell => cell.clay),
    @cells.sum(cell => cell.water) + @sea,
  )
}

// No cell holds more than there is, which is why moving mud and water can't overflow one.
pub proof fn within_stock(ground: Ground, at: Place) {
  claim ground.cells[at].mud() <= gridful and ground.cells[at].water <= 2 * gridful
}

pub fn Ground.at(self, column: Column, row: Row) -> read Cell { @cells[grid.place(column, row)] }

// Moves some mud, with the water in its pores.
pub fn Ground.move_mud(edit self, from: Place, to: Place, amount: Units) {
  require from != to and amount <= @cells[from].mud()
  claim @stock == old @stock and @sea == old @sea
  claim @cells[from].mud() == (old @cells)[from].mud() - amount
  claim @cells[to].mud() == (old @cells)[to].mud() + amount

  load = @cells[from].scoop(amount)
  @cells[from].sand -= load.sand
  @cells[from].ooze -= load.ooze
  @cells[from].clay -= load.clay
  @cells[from].water -= load.water
  @cells[to].sand += load.sand
  @cells[to].ooze += load.ooze
  @cells[to].clay += load.clay
  @cells[to].water += load.water
}

pub fn Ground.move_water(edit self, from: Place, to: Place, amount: Units) {
  require from != to and amount <= @cells[from].water
  claim @stock == old @stock and @sea == old @sea
  claim @cells[from].water == (old @cells)[from].water - amount
  claim @cells[to].water == (old @cells)[to].water + amount

  @cells[from].water -= amount
  @cells[to].water += amount
}

// The sea gives what's asked for, or all that it has left.
pub fn Ground.draw_from_sea(edit self, to: Place, wanted: Units) {
  claim @stock == old @stock

  amount = min(wanted, @sea)
  @sea -= amount
  @cells[to].water += amount
}

pub fn Ground.drain_to_sea(edit self, from: Place, amount: Units) {
  require amount <= @cells[from].water
  claim @stock == old @stock

  @cells[from].water -= amount
  @sea += amount
}

// Whatever is in the boot's way stays in the cell until it's pushed aside.
pub fn Ground.set_boot(edit self, at: Place, room: Units) {
  claim @stock == old @stock and @sea == old @sea

  @cells[at].boot = room
}
