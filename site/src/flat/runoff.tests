import ./cell { Cell, full }
import ./helpers { everything_fits, level, top, with_pit }

test "water that's poured into a hole lies level at the bottom" {
  var ground = with_pit(:clay, 4, 6)
  side = each(100, 103)
  for row in 0..6 { ground.draw_from_sea(grid.place(side, top + row), full) }
  for tick in 0..120 { advance(edit ground, tick) }
  for column in 100..104 {
    expect ground.at(column, top + 5).water == full
    expect (ground.at(column, top + 4).water - full / 2).abs() < 10
    expect ground.at(column, top + 3).water == 0
  }

  expect everything_fits(ground)
}

test "water doesn't run out of the mud's pores, or out of a gap that's too narrow" {
  (over_air, runs) = each(
    (Cell { clay: 4000, water: 2000 }, 0),
    (Cell { clay: 6500, water: 3250 + 1000 }, 1000),
    (Cell { clay: 6501, water: 3250 + 1000 }, 0),
  )
  var cells = level(:clay).cells
  (cells[grid.place(100, top + 2)], cells[grid.place(100, top + 3)]) = (over_air, Cell {})
  var ground = Ground(cells)
  advance(edit ground, 0)
  expect ground.at(100, top + 3).water == runs
}
