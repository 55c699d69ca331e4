import ./helpers { everything_fits, free_water, level, solid, top, with_pit }
import ./terrain { Soil }

// The water that two seconds of suction draw into a buried hollow of 13 by 2 cells.
fn drawn_through(soil: Soil, suction: Pressure) -> Int {
  hollow = List.filled_by(26, k => Place(grid.place(100 + k % 13, top + 6 + k / 13)))
  var cells = level(soil).cells
  for at in hollow { cells[at] = Cell {} }
  var ground = Ground(cells)
  for _ in 0..120 { advance(edit ground, pressures(ground, hollow, suction)) }
  expect everything_fits(ground)
  free_water(ground)
}

test "water seeps to a hollow quickly through sand, and very slowly through clay" {
  (sand, ooze, clay) =
    (drawn_through(:sand, -3000), drawn_through(:ooze, -3000), drawn_through(:clay, -3000))
  expect sand > 20 * full
  expect sand > 5 * ooze and ooze > 3 * clay and clay > 0
}

test "a lower pressure draws more water, and still water draws none" {
  expect drawn_through(:ooze, -4000) > drawn_through(:ooze, -2000)
  expect drawn_through(:sand, 0) == 0
}

test "a hole in sand fills from the bottom, but not past the water table" {
  var ground = with_pit(:sand, 3, 9)
  for _ in 0..900 { advance(edit ground, pressures(ground, [], 0)) }
  expect ground.at(100, top + 8).air() == 0
  expect ground.at(100, water_table - 1).water == 0
}

test "the sea makes up what's drawn from the bed of sand" {
  var cells = level(:sand).cells
  cells[grid.place(100, grid.rows - 1)].water -= 3000
  var ground = Ground(cells)
  sea = ground.sea
  for _ in 0..60 { advance(edit ground, pressures(ground, [], 0)) }
  expect ground.sea < sea - 2000 and ground.at(100, grid.rows - 1).water == full / 2
}

test "water doesn't seep from one end of the flat round to the other" {
  var cells = level(:sand).cells
  cells[grid.place(0, top + 5)].water = 0
  var ground = Ground(cells)
  advance(edit ground, pressures(ground, [], 0))
  expect ground.at(0, top + 5).water > 0
  expect ground.at(grid.columns - 1, top + 4) == solid(:sand)
}
