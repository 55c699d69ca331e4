// Free water runs down into holes and cracks, and spreads out level.
import ./cell { fits_as_well, narrowest_gap }
import ./grid { Column, Row }
import ./ground { Ground }

pub fn advance(edit ground: Ground, tick: Size) {
  claim ground.sea == old ground.sea
  claim fits_as_well(old ground.cells, ground.cells)

  for row in reverse 0..grid.rows - 1 {
    invariant fits_as_well(old ground.cells, ground.cells)

    for k in 0..grid.columns {
      // Going along the row each way in turn keeps pools from drifting to one side.
      column = if tick % 2 == 0 { k } else { grid.columns - 1 - k }
      here = ground.at(column, row)
      if here.water == 0 or here.gap() < narrowest_gap { continue }
      pour(edit ground, column, row)
      spread(edit ground, column, row, -1)
      spread(edit ground, column, row, 1)
    }
  }
}

fn pour(edit ground: Ground, column: Column, row: Row) {
  amount = min(ground.at(column, row).free_water(), ground.at(column, row + 1).air())
  if amount > 0 {
    ground.move_water(grid.place(column, row), grid.place(column, row + 1), amount)
  }
}

fn spread(edit ground: Ground, column: Column, row: Row, side: Int) {
  toward = Column.of(column + side) else return
  here = ground.at(column, row)
  amount = min(here.free_water(), (ground.at(toward, row).air() - here.air()) / 2)
  if amount > 0 {
    ground.move_water(grid.place(column, row), grid.place(toward, row), amount)
  }
}
