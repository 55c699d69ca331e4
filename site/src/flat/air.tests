import ./cell { Cell, full, narrowest_gap }
import ./helpers { level, top, with_pit }

const bottom: Place = grid.place(100, top + 7)

test "air gets down an open crack" {
  path = find_path(with_pit(:clay, 1, 8), [bottom]) else panic("no path")
  expect path == List.filled_by(top + 8, k => Place(bottom - k * grid.columns))
}

test "a plug of mud or of water keeps it out, unless it leaves a wide enough gap" {
  (plug, gets_in) = each(
    (Cell { clay: full - narrowest_gap }, true),
    (Cell { clay: full - narrowest_gap + 1 }, false),
    (Cell { water: full }, false),
    (Cell { boot: full }, false),
  )
  var cells = with_pit(:clay, 1, 8).cells
  cells[grid.place(100, top + 3)] = plug
  expect (find_path(Ground(cells), [bottom]) is not none) == gets_in
}

test "air goes around a corner, but not across one" {
  var cells = with_pit(:clay, 1, 8).cells
  cells[bottom + grid.columns + 1] = Cell {}
  expect find_path(Ground(cells), [bottom + grid.columns + 1]) is none

  cells[bottom + grid.columns] = Cell {}
  expect find_path(Ground(cells), [bottom + grid.columns + 1]) is not none
}

test "there's no path from solid mud, or from nowhere" {
  expect find_path(level(:sand), [bottom]) is none and find_path(level(:sand), []) is none
}
