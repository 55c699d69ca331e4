// Where a sole is and where air gets to, worked out slowly and plainly. None of this may call the
// code that it's used to check.
import ../flat/cell { Cell }
import ../flat/grid { Place, columns }
import ./boot { Pose }

// How far a cell's center is toward the toe from the middle of the sole, and how far below the
// sole. A boot is 14 cells long, and rocks about a point one cell below that middle.
pub fn from_sole(pose: Pose, at: Place) -> (F64, F64) {
  right = F64(at % columns) + 0.5 - F64(pose.at.x)
  down = F64(at / columns) + 0.5 - (F64(pose.at.y) + 1.0)
  (sine, cosine) = (F64(pose.tilt).sin(), F64(pose.tilt).cos())
  (right * cosine + down * sine, down * cosine - right * sine + 1.0)
}

// Whether a cell's center is in the layer, one cell thick, that lies against the underside.
pub fn is_under_sole(pose: Pose, at: Place) -> Bool {
  (along, below) = from_sole(pose, at)
  along.abs() <= 6.5 and 0.0 <= below <= 1.0
}

// Whether any of a cell could be in that layer. Its corners are 0.71 from its center.
pub fn is_by_sole(pose: Pose, at: Place) -> Bool {
  (along, below) = from_sole(pose, at)
  along.abs() <= 6.5 + 0.71 and -0.71 <= below <= 1.0 + 0.71
}

// Whether a cell is at least 35% air. Mud holds half its own amount of water in its pores.
fn is_airy(cell: Cell) -> Bool {
  mud = cell.sand + cell.ooze + cell.clay
  mud + cell.boot + max(cell.water - mud / 2, 0) <= 6500
}

// All the cells that air gets to from the sky.
pub fn aired(cells: [Cell]) -> List<Place> {
  var reached = List<Place>(), is_seen = List.filled(cells.size, false)
  var pending = List.filled_by(columns, column => column)
  while pending.pop() is some(at) {
    if not (0 <= at < cells.size) or is_seen[at] or not is_airy(cells[at]) { continue }
    is_seen[at] = true
    reached.push(at)
    pending.extend([at - columns, at + columns])
    if at % columns > 0 { pending.push(at - 1) }
    if at % columns < columns - 1 { pending.push(at + 1) }
  }

  reached
}
