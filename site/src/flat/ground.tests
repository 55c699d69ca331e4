import ./cell { full }

fn with_first_cell(first: Cell) -> Ground {
  Ground(List.filled_by(grid.size, at => if at == 0 { first } else { Cell {} }))
}

test "moved mud keeps its mixture, and takes its pore water but not the puddle on it" {
  var ground = with_first_cell(Cell { sand: 4000, ooze: 3000, clay: 1000, water: 5000 })
  ground.move_mud(0, 1, 2000)
  expect ground.cells[1] == Cell { sand: 1000, ooze: 750, clay: 250, water: 1000 }
  expect ground.cells[0] == Cell { sand: 3000, ooze: 2250, clay: 750, water: 4000 }
}

test "water in the pores takes no room, and the rest does" {
  half_full = Cell { clay: full / 2, water: full / 4 }
  expect half_full.air() == full / 2 and half_full.lets_air_through()

  flooded = Cell { ..half_full, water: full * 3 / 4 }
  expect flooded.air() == 0 and flooded.overflow() == 0 and not flooded.lets_air_through()
  expect Cell { ..flooded, boot: 300 }.overflow() == 300
}

test "what the sea gives it can take back" {
  var ground = with_first_cell(Cell {})
  ground.draw_from_sea(0, 700)
  ground.drain_to_sea(0, 200)
  expect ground.cells[0].water == 500 and ground.sea == sea_at_first - 500
}

test "all of a flat's mud can be heaped in one cell" {
  var ground = Ground(List.filled(grid.size, Cell { clay: full, water: full / 2 }))
  for at in 1..grid.size { ground.move_mud(at, 0, full) }
  ground.draw_from_sea(0, sea_at_first)
  expect ground.cells[0] == Cell { clay: gridful, water: gridful / 2 + sea_at_first }
}
