// Water seeps through the mud from high pressure to low: quickly in sand, and very slowly in clay.
import ./cell { Cell, fits_as_well, full, narrowest_gap }
import ./grid { Place }
import ./ground { Ground }

// A pressure is counted from that of still water, and so is never above zero. Mud's is the water
// that its pores are short of, in units.
pub type Pressure = Int where -full <= it <= 0

// An open hole fills from the mud around it, as far as this row.
const water_table = 18
const draw_per_row = 70

// How many thousandths of a difference in pressure cross in a tick. Above 250, water would slosh.
const fastest = 240

pub fn permeability(cell: Cell) -> Int {
  if is_open(cell) { fastest } else { cell.blend(sand: fastest, ooze: 5, clay: 1) }
}

fn is_open(cell: Cell) -> Bool { cell.gap() >= narrowest_gap }

// The pressure in every cell, when a boot holds the `hollow` under it at `in_hollow`.
pub fn pressures(ground: Ground, hollow: [Place], in_hollow: Pressure) -> List<Pressure> {
  claim result.size == grid.size
  claim every at in hollow { result[at] == in_hollow }

  var field = List<Pressure>()
  for at, cell in ground.cells {
    field.push(
      if not is_open(cell) {
        (cell.water - cell.pores()).clamp(-full, 0)
      } else if cell.air() == 0 and at >= grid.columns {
        // All of a pool is at the pressure of its surface.
        field[at - grid.columns]
      } else {
        min(water_table - grid.row_of(at), 0) * draw_per_row
      }
    )
  }

  for at in hollow { field[at] = in_hollow }
  field
}

pub fn advance(edit ground: Ground, field: [Pressure]) {
  require field.size == grid.size
  claim fits_as_well(old ground.cells, ground.cells)

  for at in 0..grid.size - grid.columns {
    if field[at] != field[at + 1] and grid.column_of(at + 1) != 0 {
      even_out(edit ground, field, at, at + 1)
    }

    if field[at] != field[at + grid.columns] { even_out(edit ground, field, at, at + grid.columns) }
  }

  soak_bed(edit ground, field)
}

// The bed of sand runs out under the sea, which keeps it soaked.
pub fn soak_bed(edit ground: Ground, field: [Pressure]) {
  require field.size == grid.size
  claim fits_as_well(old ground.cells, ground.cells)

  // It only feeds the bottom row, and gives a cell no more than its pressure asks for.
  claim every at, before in old ground.cells {
    spec most = if grid.row_of(at) == grid.rows - 1 { -field[at] } else { 0 }
    before.water <= ground.cells[at].water <= before.water + most
  }

  for at in grid.size - grid.columns..grid.size {
    // The cell above may have given it some since its pressure was taken.
    if field[at] < 0 {
      ground.draw_from_sea(at, min(-field[at], thirst(ground.cells[at])))
    }
  }
}

fn even_out(edit ground: Ground, field: [Pressure], a: Place, b: Place) {
  require field.size == grid.size
  claim fits_as_well(old ground.cells, ground.cells)

  (from, to) = if field[a] > field[b] { (a, b) } else { (b, a) }
  (giver, taker) = (ground.cells[from], ground.cells[to])
  if is_open(giver) and is_open(taker) { return }

  rate = min(permeability(giver), permeability(taker))
  spare = if is_open(giver) { giver.free_water() } else { giver.water }
  amount = min((field[from] - field[to]) * rate / 1000, spare)
  if amount == 0 { return }
  outlet = top_of_pool(ground, to)
  if outlet != from {
    ground.move_water(from, outlet, min(amount, thirst(ground.cells[outlet])))
  }
}

// How much more water a cell can hold.
fn thirst(cell: Cell) -> Int { cell.air() + max(cell.pores() - cell.water, 0) }

// Water that seeps into the bottom of a pool raises its surface.
fn top_of_pool(ground: Ground, bottom: Place) -> Place {
  var at = bottom
  while at >= grid.columns and ground.cells[at].gap() > 0 and thirst(ground.cells[at]) == 0 {
    at -= grid.columns
  }

  at
}
