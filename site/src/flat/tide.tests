import ./helpers { free_water, top, with_pit }
import ./runoff

fn run(edit ground: Ground, from: Size) {
  for tick in from..from + 240 {
    advance(edit ground, 1, tick)
    runoff.advance(edit ground, tick)
  }
}

test "the tide covers the flat, and leaves a pool in a hole when it goes out" {
  var ground = with_pit(:clay, 4, 8)
  run(edit ground, 0)
  expect free_water(ground) == 0

  run(edit ground, period * 7 / 10)
  expect ground.at(200, top - 2).water == full and ground.at(200, top - 4).water == 0

  run(edit ground, period)
  expect ground.at(200, top - 1).water == 0
  expect ground.at(101, top + 3).water == full
}

test "the tide is over the flat once in every 200 seconds, for about a fifth of them" {
  for second in 0..600 {
    is_in = level(second * 60) < terrain.level
    expect is_in == (119 <= second % 200 <= 161)
  }
}

test "the flat is covered just while the sea is above it, and the ticks until then count down" {
  for tick in 0..2 * period {
    expect covers_flat(tick) == (level(tick) < terrain.level)
    expect (ticks_until_in(tick) == 0) == covers_flat(tick)
    expect covers_flat(tick) or ticks_until_in(tick + 1) == ticks_until_in(tick) - 1
  }
}
