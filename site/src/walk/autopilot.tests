import ../flat/helpers { everything_fits }
import ../flat/tide

// The second walk begins as the tide comes in, when water has to do the work of air.
test "the walker gets across with both boots, and the mud always fits where it's pushed" {
  set_time_limit(120s)
  (seed, start) = each((u16(1), 0), (2, tide.period * 55 / 100))
  var crossing = Crossing.new(seed, tick: start)
  for step in 0..150 * 60 {
    crossing.step(tug(crossing))
    if step % 20 == 0 { expect everything_fits(crossing.ground) }
    if crossing.is_over() { break }
  }

  expect crossing.phase == :across and crossing.slips == 0
  expect stride.is_ashore(crossing.held.pose) and stride.is_ashore(crossing.other.pose)

  // The last boot is down on the bank, and not perched on a mound.
  expect crossing.other.pose.at.y > 10.0
}
