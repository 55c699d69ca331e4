import ./cell { Cell, full }
import ./helpers { everything_fits, heave, level, top }

test "mud that's pushed aside comes up on the side that it was pushed to" {
  (run, exit) = each((-12, 79), (12, 121))
  var ground = level(:clay)
  ground.set_boot(grid.place(100, top + 8), full)
  shove(edit ground, grid.place(100, top + 8), run)
  expect heave(ground, 100) == -full
  expect heave(ground, exit) == full
  expect everything_fits(ground)
}

test "mud that's pushed against the end of the grid goes up" {
  var ground = level(:sand)
  ground.set_boot(grid.place(1, top + 8), full)
  shove(edit ground, grid.place(1, top + 8), -20)
  expect heave(ground, 0) == full and everything_fits(ground)
}

test "a puddle is pushed aside too" {
  var ground = level(:sand)
  at = grid.place(100, top - 1)
  ground.draw_from_sea(at, full)
  ground.set_boot(at, full)
  shove(edit ground, at, 6)
  expect ground.cells[at].water == 0 and ground.at(101, top - 1).water == full
}

test "the water on a cell's mud is pushed aside before the mud, and none goes to the sea" {
  at = grid.place(100, top - 1)
  var cells = level(:clay).cells
  cells[at] = Cell { clay: 4000, water: 8000, boot: 5000 }
  var ground = Ground(cells)
  sea = ground.sea
  shove(edit ground, at, 6)
  expect ground.cells[at] == Cell { clay: 4000, water: 3000, boot: 5000 }
  expect ground.cells[at + 1] == Cell { water: 5000 } and ground.sea == sea
}

test "mud that's pushed against another boot doesn't go up inside it" {
  var ground = level(:sand)
  for row in 0..top { ground.set_boot(grid.place(106, row), full) }
  ground.set_boot(grid.place(100, top + 2), full)
  shove(edit ground, grid.place(100, top + 2), 3)
  expect heave(ground, 107) == full and everything_fits(ground)
}
