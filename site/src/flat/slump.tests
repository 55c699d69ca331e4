import ./helpers { everything_fits, heave, level, top, with_pit }
import ./terrain { Soil }

fn after(seconds: Int, take ground: Ground) -> Ground {
  for tick in 0..seconds * 60 { advance(edit ground, tick) }
  ground
}

fn is_open(ground: Ground, depth: Int) -> Bool {
  List.filled_by(depth, k => ground.at(100, top + k)).all(cell => cell.lets_air_through())
}

test "soft mud slumps into a crack that stays open in clay" {
  expect not is_open(after(6, with_pit(:ooze, 1, 8)), 6)
  expect is_open(after(6, with_pit(:clay, 1, 8)), 6)
}

// A hole that's ten cells deep ends as a wide dip of about five.
test "a hole closes slowly in each soil, soonest in ooze, and its banks sink as it does" {
  set_time_limit(180s)
  (soil, minutes) = each((Soil.ooze, 2), (:sand, 4), (:clay, 8))
  soon = after(minutes * 15, with_pit(soil, 13, 10))
  expect heave(soon, 106) < -9 * full

  later = after(minutes * 45, soon)
  expect -6 * full < heave(later, 106) < 0
  expect heave(later, 97) < -full
  expect everything_fits(later)
}

test "level mud stays where it is" {
  soil = each(Soil.sand, :ooze, :clay)
  expect after(1, level(soil)).cells == level(soil).cells
}
