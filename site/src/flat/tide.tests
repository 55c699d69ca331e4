import ./helpers { free_water, top, with_pit }
import ./runoff

fn run(edit ground: Ground, from: Size) {
  for tick in from..from + 240 {
    step(edit ground, 1, tick)
    runoff.step(edit ground, tick)
  }
}

test "the tide covers the flat, and leaves a pool in a hole when it goes out" {
  var ground = with_pit(:clay, 4, 8)
  run(edit ground, 0)
  expect free_water(ground) == 0

  run(edit ground, period * 7 / 10)
  expect ground.at(200, top - 2).water == full and ground.at(200, top - 4).water == 0

  run(edit ground, period)
  expect ground.at(200, top - 1).water == 0
  expect ground.at(101, top + 3).water == full
}
