import ../flat/helpers { level, top, with_pit }

const sole: List<Place> = [grid.place(100, top + 5), grid.place(101, top + 5)]

test "pulling on a sealed sole lowers the pressure under it" {
  sealed = hold(level(:clay), sole, 60, 20)
  expect sealed == Hold { tension: 60, suction: 40 }
  expect sealed.pressure() < hold(level(:clay), sole, 40, 20).pressure() < 0
  expect hold(level(:clay), sole, 15, 20).pressure() == 0
}

test "a crack has to go all the way down to break the suction" {
  expect hold(with_pit(:clay, 1, 5), sole, 90, 20).suction == 70

  vented = hold(with_pit(:clay, 1, 6), sole, 90, 20)
  expect vented.suction == 0 and vented.tension == 20
}

test "the hollow runs from the sole down to the floor" {
  expect hollow(with_pit(:clay, 1, 7), sole) == [grid.place(100, top + 5), grid.place(100, top + 6)]
}
