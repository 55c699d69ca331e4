test "a flat has air on top, all three soils at a boot's depth, and sand below" (seed: u16) {
  ground = lay(seed)
  middle = ground.cells[grid.place(0, 22)..grid.place(0, 23)]
  expect middle.count(cell => cell.sand == full) > 40
  expect middle.count(cell => cell.ooze == full) > 40
  expect middle.count(cell => cell.clay == full) > 40
  for column in 0..grid.columns {
    expect ground.at(column, 8).air() == full
    expect ground.at(column, grid.rows - 1).sand == full
  }
}

test "each seed has its own flat" {
  expect lay(1).cells == lay(1).cells and lay(1).cells != lay(2).cells
}
