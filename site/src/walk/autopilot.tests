import ../flat/cell { full }
import ../flat/grid
import ../flat/helpers { everything_fits }
import ../flat/tide
import ./boot

// Whether the cells that are well inside either boot are taken up, and those well outside aren't.
// The mud, the water and the air only know where the boots are from that.
fn boots_are_in_place(crossing: Crossing) -> Bool {
  for at, cell in crossing.ground.cells {
    point = grid.center_of(at)
    distance = min(
      boot.distance(crossing.held.pose.to_local(point)),
      boot.distance(crossing.other.pose.to_local(point)),
    )

    if (distance < -0.5 and cell.boot < full) or (distance > 0.5 and cell.boot > 0) { return false }
  }

  true
}

// The second walk begins as the tide comes in, when the sea may do the work of air.
test "the walker gets across with both boots, and the mud always fits where it's pushed" {
  set_time_limit(120s)
  (seed, start) = each((u16(1), 0), (2, tide.period * 55 / 100))
  var crossing = Crossing.new(seed, tick: start)
  for tick in 0..150 * 60 {
    crossing.advance(tug(crossing))
    if tick % 20 == 0 { expect everything_fits(crossing.ground) }
    if tick % 20 == 10 { expect boots_are_in_place(crossing) }
    if crossing.is_over() { break }
  }

  expect crossing.phase == :across and crossing.slips == 0
  expect stride.is_ashore(crossing.held.pose) and stride.is_ashore(crossing.other.pose)

  // The last boot is down on the bank, and not perched on a mound.
  expect crossing.other.pose.at.y > 10.0
}
