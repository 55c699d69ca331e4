import ../flat/terrain { Soil }
import ../helpers/moves { finish, rest, slip }
import ./helpers { gathering, on_flat, over_one }

test "the watched walker gets across with a catch, and no slip" {
  set_time_limit(120s)
  var outing = on_flat(each(u16(1), 2, 3))
  finish(edit outing, now => tug(now.crossing, now.hunt))
  expect outing.crossing.phase == :across and outing.crossing.slips == 0
  expect outing.hunt.worth() >= 2
}

test "a player who aims at cockles and pulls in bursts brings home at least 8" {
  set_time_limit(120s)
  var outing = on_flat(each(u16(1), 2, 3))
  finish(edit outing, gathering)
  expect outing.crossing.phase == :across and outing.hunt.worth() >= 8
}

test "the walker draws up a large cockle without a slip, even with a wet sock" {
  var outing = over_one(each(Soil.clay, :ooze), :large, 42)
  slips = each(0, 2)
  for _ in 0..slips {
    slip(edit outing)
    rest(edit outing, 100)
  }

  while outing.crossing.phase == :stuck { outing.advance(tug(outing.crossing, outing.hunt)) }
  expect outing.hunt.worth() == 3 and outing.crossing.slips == slips
}
