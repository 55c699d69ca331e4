import ../helpers/moves { finish, pull, rock_free }
import ../walk/leg { Tug }
import ./helpers { on_flat, gathering, over_one }

test "a best is set by a hunt that got home unwatched, and only on its own flat" {
  set_time_limit(120s)
  var outing = on_flat(1), bests = Bests()
  while outing.hunt.worth() == 0 { outing.advance(gathering(outing)) }
  expect not bests.record(outing.hunt)

  var watched = copy outing
  watched.hunt.note_watched()
  finish(edit watched, gathering)
  expect watched.hunt.worth() >= 8 and not bests.record(watched.hunt) and bests.on(1) is none

  // Watching once the walker is across changes nothing.
  finish(edit outing, gathering)
  outing.hunt.note_watched()
  expect bests.record(outing.hunt) and bests.on(1) == outing.hunt.worth() and bests.on(2) is none
  expect not bests.record(outing.hunt)

  for before in 1..=20 {
    bests.by_flat[1] = before
    expect bests.record(outing.hunt) == (before < outing.hunt.worth())
    expect bests.on(1) == max(before, outing.hunt.worth())
  }
}

test "a lost boot leaves the best as it was" {
  var outing = over_one(:clay, :small, 42), bests = Bests()
  pull(edit outing, 64, 120)
  rock_free(edit outing)
  finish(edit outing, now => Tug { is_holding: now.crossing.phase == :stuck, pull: 100 })
  expect outing.hunt.stage == :boot_lost and not bests.record(outing.hunt) and bests.on(1) is none
}
