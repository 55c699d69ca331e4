import shading { vec2 }
import ../flat/cell { Cell, full }
import ../flat/helpers { level, top, with_pit }
import ./boot { Pose }

const sole: List<Place> = [grid.place(100, top + 5), grid.place(101, top + 5)]

test "pulling on a sealed sole lowers the pressure under it" {
  sealed = hold(level(:clay), sole, 60, 20)
  expect sealed == Hold { tension: 60, suction: 40 }
  expect sealed.pressure() < hold(level(:clay), sole, 40, 20).pressure() < 0
  expect hold(level(:clay), sole, 15, 20).pressure() == 0
}

test "a crack has to go all the way down to break the suction" {
  expect hold(with_pit(:clay, 1, 5), sole, 90, 20).suction == 70

  vented = hold(with_pit(:clay, 1, 6), sole, 90, 20)
  expect vented.suction == 0 and vented.tension == 20
}

test "a crack behind the boot needn't go as deep to a raised heel as to a lowered one" {
  (tilt, depth) = each((F32(0.24), 5), (0.0, 7), (-0.24, 9))
  leaning = Pose { at: vec2(107.0, 20.5), tilt }.sole()
  expect hold(with_pit(:clay, 1, depth - 1), leaning, 90, 20).suction == 70
  expect hold(with_pit(:clay, 1, depth), leaning, 90, 20).suction == 0
}

test "the hollow runs from the sole down to the floor" {
  expect hollow(with_pit(:clay, 1, 7), sole) == [grid.place(100, top + 5), grid.place(100, top + 6)]
}

test "a pocket of water that's buried below the floor isn't part of the hollow" {
  var cells = with_pit(:clay, 1, 7).cells
  for row in 24..=27 { cells[grid.place(100, row)] = Cell { water: full } }
  ground = Ground(cells)
  expect hollow(ground, sole) == [grid.place(100, 19), grid.place(100, 20)]
  expect not is_flooded(ground, sole)
}

test "a hollow is flooded once it's more than half water, and solid mud never is" {
  var ground = with_pit(:clay, 1, 7)
  ground.draw_from_sea(grid.place(100, top + 6), full)
  expect not is_flooded(ground, sole)

  ground.draw_from_sea(grid.place(100, top + 5), 1)
  expect is_flooded(ground, sole) and not is_flooded(level(:sand), sole)
}
