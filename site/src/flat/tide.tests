import ./helpers { free_water, top, with_pit }
import ./runoff

fn run(edit ground: Ground, from: Size) {
  for tick in from..from + 240 {
    step(edit ground, 1, tick)
    runoff.step(edit ground, tick)
  }
}

test "the tide covers the flat, and leaves a pool in a hole when it goes out" {
  var ground = with_pit(:clay, 4, 8)
  run(edit ground, 0)
  expect free_water(ground) == 0

  run(edit ground, period * 7 / 10)
  expect ground.at(200, top - 2).water == full and ground.at(200, top - 4).water == 0

  run(edit ground, period)
  expect ground.at(200, top - 1).water == 0
  expect ground.at(101, top + 3).water == full
}

test "the tide is over the flat once in every 200 seconds, for about a fifth of them" {
  for second in 0..600 {
    is_in = level(second * 60) < terrain.level
    expect is_in == (119 <= second % 200 <= 161)
  }
}
