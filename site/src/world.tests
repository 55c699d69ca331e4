import ./helpers/tugs { pulling }

test "the same play leaves the same mud, water, boots and slips in a hunt as in a plain crossing" {
  set_time_limit(180s)
  var hunting = World.hunting(1), plain = World(1, tick: first_tick)
  while not plain.crossing.is_over() {
    is_rash = plain.crossing.strides == 7 and plain.crossing.slips == 0
    tug = if is_rash { pulling(100) } else { hunting.walkers_tug() }
    hunting.advance(tug)
    plain.advance(tug)
    if plain.crossing.tick % 30 == 0 { expect hunting.crossing == plain.crossing }
  }

  expect hunting.crossing == plain.crossing and plain.crossing.slips == 1
  expect hunting.hunt?.worth() != 0 and plain.hunt is none
}
