import ../flat/terrain { Soil }
import ../helpers/tugs { pulling }
import ../walk/autopilot
import ../walk/helpers { stuck_in }

// The trickles after a second and a half of pulling, and where the sole is by then.
fn trickles_in(soil: Soil) -> (List<Speck>, Vec2) {
  var crossing = stuck_in(soil), specks = Specks()
  for _ in 0..90 {
    crossing.advance(pulling(65))
    specks.advance(crossing)
  }

  (specks.all.filter(speck => speck.kind == :trickle and speck.age > 10), crossing.held.pose.at)
}

test "trickles run toward the sole in sand, and hardly move in clay" {
  (in_sand, sole) = trickles_in(:sand)
  running = in_sand.filter(speck => speck.velocity.length() > 0.04)
  expect running.size > 20
  expect running.count(speck => speck.velocity.dot(sole - speck.at) > 0.0) > running.size * 9 / 10
  expect trickles_in(:clay).0.count(speck => speck.velocity.length() > 0.04) < running.size / 4
}

test "air puffs in before a boot comes out of clay, and mud flies when it does" {
  var crossing = stuck_in(:clay), specks = Specks(), has_puffed = false
  while crossing.phase == :stuck and crossing.tick < 1200 {
    expect not specks.all.any(speck => speck.kind == :clod)
    crossing.advance(autopilot.tug(crossing))
    specks.advance(crossing)
    if specks.all.any(speck => speck.kind == :puff) { has_puffed = true }
  }

  expect has_puffed and specks.all.any(speck => speck.kind == :clod)
}
