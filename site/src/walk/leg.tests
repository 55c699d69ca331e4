import shading { vec2 }
import ../flat/helpers { level, top }
import ./helpers as walks { far_away }
import ./stride

// Treads a boot this deep into level clay, at x = 100.
fn sunk(edit ground: Ground, depth: F32) -> Leg {
  var leg = Leg {
    pose: Pose { at: vec2(100.0, F32(top)) },
    landed_at: 100.0,
    bed: F32(top) + depth,
  }

  while not stride.tread(edit leg, edit ground, 100.0, far_away) {}
  leg
}

// How far a boot rises in a second, if no water seeps and its hold doesn't change.
fn rise(hold: Hold, pull: Force) -> F32 {
  var ground = level(:clay)
  var leg = sunk(edit ground, 9.0)
  for _ in 0..60 { leg.lift(edit ground, hold, pull, far_away) }
  leg.bed - leg.pose.at.y
}

test "a vent lets a boot rise out, but only if the pull exceeds the drag" {
  vented = Hold { vent: some([0]) }
  expect rise(vented, 48) > 9.0
  expect rise(vented, 15) == 0.0
}

test "without a vent, even the hardest pull only stretches the hollow" {
  expect 0.5 < rise(Hold { tension: 100, suction: 80 }, 100) < 2.0
}

test "the deeper a boot is, the more the mud drags on it" {
  drags = [F32(1.0), 5.0, 9.0].map(depth => {
    var ground = level(:clay)
    leg = sunk(edit ground, depth)
    leg.drag(ground)
  })

  expect 8 <= drags[0] < drags[1] < drags[2]
}

test "a boot is only up once its sole is about level with the mud" {
  (depth, is_up) = each((F32(0.4), true), (F32(0.6), false), (F32(9.0), false))
  leg = Leg { pose: Pose { at: vec2(100.0, F32(top) + depth) }, landed_at: 100.0, bed: 23.0 }
  expect leg.is_up(level(:clay)) == is_up
}
