import ./cell { full }
import ./helpers { everything_fits, top, with_pit }

test "water that's poured into a hole lies level at the bottom" {
  var ground = with_pit(:clay, 4, 6)
  for row in 0..6 { ground.draw_from_sea(grid.place(100, top + row), full) }
  for tick in 0..120 { step(edit ground, tick) }
  for column in 100..104 {
    expect ground.at(column, top + 5).water == full
    expect (ground.at(column, top + 4).water - full / 2).abs() < 10
    expect ground.at(column, top + 3).water == 0
  }

  expect everything_fits(ground)
}
