import ../helpers/moves { pull, rest, rock_free, slip }
import ../helpers/tugs { leaning, rocking, walking }
import ../walk/helpers as walks { stuck_in }
import ../walk/leg { Tug }
import ../walk/stride
import ./cockle { Kind }
import ./helpers { Outing, over_one }

fn Outing.cockle(self) -> Cockle { @hunt.cockles[0] }

test "a small cockle 3 cells away needs two seconds of suction 40, and is gathered once free" {
  set_time_limit(60s)
  var outing = over_one(:clay, :small, each(39, 45))
  laid = outing.cockle()
  pull(edit outing, 50, 1)
  expect outing.crossing.hold.suction == 31

  // The drag eases a little as the hollow stretches.
  pull(edit outing, 50, 10 * 60)
  expect outing.crossing.hold.suction == 32 and outing.cockle() == laid

  pull(edit outing, 64, 119)
  expect 45 <= outing.crossing.hold.suction <= 47 and not outing.cockle().is_up()
  pull(edit outing, 64, 1)
  expect outing.cockle().is_up() and outing.hunt.worth() == 0
  expect (outing.cockle().y - 1.7 - outing.crossing.held.pose.at.y).abs() < 0.01

  rock_free(edit outing)
  expect outing.hunt.worth() == 1 and outing.cockle().whereabouts == :bucket
}

test "a cockle 4 cells away never moves, though rocking shifts the boot toward it" {
  (x, lean) = each((38, F32(-1.0)), (46, 1.0))
  var outing = over_one(:clay, :small, x)
  laid = outing.cockle()
  for _ in 0..3 * 60 { outing.advance(leaning(lean, pull: 70)) }
  expect (outing.crossing.held.pose.at.x - F32(x)).abs() < 4.0
  rock_free(edit outing)
  expect outing.cockle() == laid and outing.hunt.worth() == 0
}

test "a boot that has shifted away from a cockle still reaches it" {
  var outing = over_one(:clay, :small, 39)
  for _ in 0..2 * 60 { outing.advance(leaning(1.0, pull: 70)) }

  expect outing.crossing.held.pose.at.x > 42.0 and outing.cockle().is_up()
}

test "rocking from the start leaves a small cockle behind" {
  var outing = over_one(:clay, :small, 45)
  rock_free(edit outing)
  expect outing.hunt.worth() == 0 and outing.cockle().whereabouts == :mud
}

test "no steady pull draws up a large cockle, and one that's partway up stays there" {
  var outing = over_one(:clay, :large, 42)
  laid = outing.cockle()
  pull(edit outing, 72, 10 * 60)
  expect outing.cockle() == laid

  pull(edit outing, 82, 119)
  partway = outing.cockle()
  expect outing.crossing.phase == :slipped and partway.y < laid.y - 1.0 and not partway.is_up()

  rest(edit outing, 5 * 60)
  expect outing.crossing.phase == :stuck and outing.cockle() == partway

  // What was drawn before the slip still counts.
  pull(edit outing, 82, 120 - partway.drawn)
  expect outing.cockle().is_up()
}

test "four short pulls over the grip draw up a large cockle, with no slip" {
  var outing = over_one(:clay, :large, 42)
  for _ in 0..3 {
    pull(edit outing, 82, 30)
    pull(edit outing, 50, 60)
  }

  pull(edit outing, 82, 29)
  expect not outing.cockle().is_up()
  pull(edit outing, 82, 1)
  expect outing.cockle().is_up() and outing.hunt.worth() == 0

  rock_free(edit outing)
  expect outing.hunt.worth() == 3 and outing.crossing.slips == 0
}

test "a cockle that's up waits through a slip, and stays in the mud with a lost boot" {
  slips = each(1, 3)
  var outing = over_one(:clay, :small, 42)
  pull(edit outing, 64, 120)
  for _ in 0..slips {
    slip(edit outing)
    rest(edit outing, 2 * 60)
  }

  expect outing.crossing.slips == slips and outing.cockle().is_up()
  expect outing.cockle().whereabouts == :mud
  if slips == 1 { rock_free(edit outing) }
  expect outing.hunt.worth() == if slips == 1 { 1 } else { 0 }
}

test "the hardest pull draws nothing once air is under the sole" {
  var outing = over_one(:clay, :small, 42)
  while outing.crossing.hold.vent is none { outing.advance(rocking(outing.crossing, 0)) }
  var ticks_with_air = 0
  while outing.crossing.phase == :stuck {
    before = outing.cockle()
    outing.advance(rocking(outing.crossing, 100))
    if outing.crossing.hold.vent is none { continue }
    expect outing.cockle() == before
    ticks_with_air += 1
  }

  expect ticks_with_air > 0
}

// A hunt that has gathered these, in this order. They're listed backward, so that the order of the
// list can't pass for it.
fn holding(kinds: [Kind]) -> Hunt {
  cockles =
    kinds.reversed().map(kind => Cockle { kind, x: 0, y: 26.0, drawn: 120, whereabouts: :bucket })
  Hunt { flat: 1, cockles, bucket: List.filled_by(kinds.size, k => kinds.size - 1 - k) }
}

const five: List<Kind> = [:large, :small, :small, :large, :small]

test "each slip spills the later half of the bucket, rounded up, and a lost boot loses it all" {
  (kinds, worths) = each((five, [9, 4, 3, 0]), (five + five, [18, 9, 4, 0]), ([], [0, 0, 0, 0]))
  var outing = Outing { crossing: stuck_in(:clay), hunt: holding(kinds) }

  for slips, worth in worths {
    expect outing.crossing.slips == slips and outing.hunt.worth() == worth
    slip(edit outing)
    rest(edit outing, 2 * 60)
  }

  expect outing.crossing.phase == :boot_lost
  expect outing.hunt.cockles.all(cockle => cockle.whereabouts == :lost)
}

test "a slip spills a bucket's only cockle" {
  var outing = Outing { crossing: stuck_in(:clay), hunt: holding([:large]) }

  slip(edit outing)
  expect outing.hunt.worth() == 0
}

// Plays until the hunt is this many ticks old, and returns what the bucket is worth.
fn Outing.worth_at(edit self, ticks: Int, tug: fn(Crossing) -> Tug) -> Int {
  while @crossing.tick < first_tick + ticks { @advance(tug(@crossing)) }
  @hunt.worth()
}

// Takes the longest strides, but holds the last boot in the air until the hunt is nearly 103
// seconds old.
fn dawdling(crossing: Crossing) -> Tug {
  is_last = crossing.phase is :swinging(_) and stride.is_ashore(crossing.other.pose)
  if is_last and crossing.tick < first_tick + 102 * 60 { return Tug { is_holding: true } }
  walking(crossing, rocking(crossing, 56), 1.0)
}

test "the sea takes the latest cockle every five seconds, until the walker is across" {
  set_time_limit(120s)
  var outing = Outing { crossing: Crossing(1, tick: first_tick), hunt: holding(five) }
  for (ticks, worth) in [
    (94 * 60, 9),
    (95 * 60 - 1, 9),
    (95 * 60, 8),
    (96 * 60, 8),
    (101 * 60, 5),
  ] {
    expect outing.worth_at(ticks, dawdling) == worth and not outing.crossing.is_over()
  }

  expect outing.worth_at(103 * 60, dawdling) == 5 and outing.crossing.phase == :across
  expect outing.worth_at(133 * 60, dawdling) == 5
}

test "the sea takes none while it's out, and the next tide goes on from the last one's seconds" {
  set_time_limit(120s)
  var outing = Outing {
    crossing: Crossing(1, tick: first_tick),
    hunt: holding(List.filled(12, Kind.small)),
  }

  // The first tide lasts for 42.8 seconds, and the second comes at 290.
  for (seconds, worth) in [(129, 5), (131, 4), (292, 4), (293, 3), (320, 0)] {
    expect outing.worth_at(seconds * 60, _ => Tug {}) == worth
  }
}
