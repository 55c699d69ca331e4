import ../walk/leg { Tug }
import ./helpers { Outing, over_one, rocking }

fn Outing.cockle(self) -> Cockle { @hunt.cockles[0] }

test "a small cockle 3 cells away needs two seconds of suction 40, and is gathered once free" {
  set_time_limit(60s)
  var outing = over_one(:clay, :small, each(39, 45))
  laid = outing.cockle()
  outing.pull(50, 1)
  expect outing.crossing.hold.suction == 31

  // The drag eases a little as the hollow stretches.
  outing.pull(50, 10 * 60)
  expect outing.crossing.hold.suction == 32 and outing.cockle() == laid

  outing.pull(64, 119)
  expect 45 <= outing.crossing.hold.suction <= 47 and not outing.cockle().is_up()
  outing.pull(64, 1)
  expect outing.cockle().is_up() and outing.hunt.worth() == 0
  expect (outing.cockle().y - 1.7 - outing.crossing.held.pose.at.y).abs() < 0.01

  outing.rock_free()
  expect outing.hunt.worth() == 1 and outing.cockle().place == :bucket
}

test "a cockle 4 cells away never moves, though rocking shifts the boot toward it" {
  (x, lean) = each((38, F32(-1.0)), (46, 1.0))
  var outing = over_one(:clay, :small, x)
  laid = outing.cockle()
  for _ in 0..3 * 60 { outing.step(Tug { is_holding: true, pull: 70, lean }) }
  expect (outing.crossing.held.pose.at.x - F32(x)).abs() < 4.0
  outing.rock_free()
  expect outing.cockle() == laid and outing.hunt.worth() == 0
}

test "a boot that has shifted away from a cockle still reaches it" {
  var outing = over_one(:clay, :small, 39)
  for _ in 0..2 * 60 { outing.step(Tug { is_holding: true, pull: 70, lean: 1.0 }) }
  expect outing.crossing.held.pose.at.x > 42.0 and outing.cockle().is_up()
}

test "rocking from the start leaves a small cockle behind" {
  var outing = over_one(:clay, :small, 45)
  outing.rock_free()
  expect outing.hunt.worth() == 0 and outing.cockle().place == :mud
}

test "no steady pull draws up a large cockle, and one that's partway up stays there" {
  var outing = over_one(:clay, :large, 42)
  laid = outing.cockle()
  outing.pull(72, 10 * 60)
  expect outing.cockle() == laid

  outing.pull(82, 119)
  partway = outing.cockle()
  expect outing.crossing.phase == :slipped and partway.y < laid.y - 1.0 and not partway.is_up()

  for _ in 0..5 * 60 { outing.step(Tug {}) }
  expect outing.crossing.phase == :stuck and outing.cockle() == partway

  // What was drawn before the slip still counts.
  outing.pull(82, 120 - partway.drawn)
  expect outing.cockle().is_up()
}

test "four short pulls over the grip draw up a large cockle, with no slip" {
  var outing = over_one(:clay, :large, 42)
  for _ in 0..3 {
    outing.pull(82, 30)
    outing.pull(50, 60)
  }

  outing.pull(82, 29)
  expect not outing.cockle().is_up()
  outing.pull(82, 1)
  expect outing.cockle().is_up() and outing.hunt.worth() == 0

  outing.rock_free()
  expect outing.hunt.worth() == 3 and outing.crossing.slips == 0
}

test "a cockle that's up waits through a slip, and stays in the mud with a lost boot" {
  slips = each(1, 3)
  var outing = over_one(:clay, :small, 42)
  outing.pull(64, 120)
  for _ in 0..slips {
    outing.pull(100, 60)
    for _ in 0..2 * 60 { outing.step(Tug {}) }
  }

  expect outing.crossing.slips == slips and outing.cockle().is_up()
  expect outing.cockle().place == :mud
  if slips == 1 { outing.rock_free() }
  expect outing.hunt.worth() == if slips == 1 { 1 } else { 0 }
}

test "the hardest pull draws nothing once air is under the sole" {
  var outing = over_one(:clay, :small, 42)
  while outing.crossing.hold.vent is none { outing.step(rocking(outing.crossing, 0)) }
  var steps_with_air = 0
  while outing.crossing.phase == :stuck {
    before = outing.cockle()
    outing.step(rocking(outing.crossing, 100))
    if outing.crossing.hold.vent is none { continue }
    expect outing.cockle() == before
    steps_with_air += 1
  }

  expect steps_with_air > 0
}
