// Grounds for tests to start from, and ways to measure them.
import ./cell { Cell, full }
import ./grid { Column, Row }
import ./ground { Ground }
import ./terrain { Soil }

// The top row of mud in a level ground.
pub const top = 14

pub fn solid(soil: Soil) -> Cell {
  match soil {
    :sand => Cell { sand: full, water: full / 2 }
    :ooze => Cell { ooze: full, water: full / 2 }
    :clay => Cell { clay: full, water: full / 2 }
  }
}

// A level ground with a pit that begins at column 100.
pub fn with_pit(soil: Soil, width: Int, depth: Int) -> Ground {
  Ground(List.filled_by(grid.size, at => {
    (column, row) = (grid.column_of(at), grid.row_of(at))
    is_in_pit = 100 <= column < 100 + width and row < top + depth
    if row < top or is_in_pit { Cell {} } else { solid(soil) }
  }))
}

pub fn level(soil: Soil) -> Ground { with_pit(soil, 0, 0) }

// How much mud a column has above that of a level ground, in units.
pub fn heave(ground: Ground, column: Column) -> Int {
  List.filled_by(grid.rows, row => ground.at(column, row).mud()).sum() - (grid.rows - top) * full
}

pub fn everything_fits(ground: Ground) -> Bool { ground.cells.all(cell => cell.overflow() == 0) }

pub fn free_water(ground: Ground) -> Int { ground.cells.sum(cell => cell.free_water()) }
