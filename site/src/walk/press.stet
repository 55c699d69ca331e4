// Moves a boot through the ground, pushing aside whatever is in its way.
import shading { random, saturate, vec2 }
import ../flat/cell { Cell, full, gridful }
import ../flat/grid { Place, center_of }
import ../flat/ground { Ground, within_stock }
import ../flat/shove { shove }
import ./boot { Pose }

// A boot is never farther than this from the middle of its sole, to either side.
const margin: F32 = 13.0

// Returns how much mud had to move. `other` is the other boot, which may share some cells.
pub fn move_boot(edit ground: Ground, from: Pose, to: Pose, other: Pose) -> Size {
  var crowded = List<Place>(), displaced = 0
  (top_left, bottom_right) =
    (from.at.min(to.at) - vec2(margin, boot.height + 3.0), from.at.max(to.at) + vec2(margin, 4.0))
  for row in grid.row_at(top_left.y)..=grid.row_at(bottom_right.y) {
    for column in grid.column_at(top_left.x)..=grid.column_at(bottom_right.x) {
      at = grid.place(column, row)
      ground.set_boot(at, max(room_taken(to, at), room_taken(other, at)))
      if ground.cells[at].overflow() > 0 { crowded.push(at) }
      displaced += max(ground.cells[at].mud() + ground.cells[at].boot - full, 0)
    }
  }

  // The outer cells go first, or the inner ones would sweep them all along a single route.
  crowded.sort_by(at => -(grid.column_of(at) - grid.column_at(to.at.x + boot.shaft_middle)).abs())
  is_burying_toe = to.at.y > from.at.y and depth(ground, to) > boot.toe_height - 2.0
  for at in crowded { shove(edit ground, at, run(to, at, is_burying_toe)) }
  displaced
}

fn room_taken(pose: Pose, at: Place) -> cell.Units {
  if (center_of(at).x - pose.at.x).abs() > margin { return 0 }
  share = saturate(0.5 - boot.distance(pose.to_local(center_of(at))))
  (share * F32(full)).round().to_int_clamped(0, full)
}

// Mud goes away from the shaft, by a different distance each time so that it makes a low mound. But
// what's under a sinking toe flows around it, and closes over the top.
fn run(pose: Pose, at: Place, is_burying_toe: Bool) -> Int {
  local = pose.to_local(center_of(at))
  if is_burying_toe and local.x > boot.shaft_middle + boot.shaft_radius { return 0 }

  // It goes by the row and the column, so that it doesn't depend on the grid's width.
  salt = ((pose.at.y + pose.tilt) * 1000.0).to_int_clamped(-99_999, 99_999)
  scatter = random(grid.row_of(at) * 320 + grid.column_of(at) + salt * 7919)
  past_edge = 1.0 + scatter * 26.0
  end = if local.x < boot.shaft_middle {
    -boot.half_length - past_edge
  } else {
    boot.half_length + past_edge
  }

  (end - local.x).round().to_int_clamped(-50, 50)
}

// The y of the top of the mud at some x.
pub fn surface_at(ground: Ground, x: F32) -> F32 {
  column = grid.column_at(x)
  for row in 1..grid.rows {
    if ground.at(column, row).mud() > full / 2 {
      mud = ground.at(column, row).mud() + ground.at(column, row - 1).mud()
      return F32(row + 1) - F32(mud) / F32(full)
    }
  }

  F32(grid.rows)
}

// How far the sole is below the lower of the two banks beside it.
pub fn depth(ground: Ground, pose: Pose) -> F32 {
  beside = boot.half_length + 3.0
  pose.at.y - max(surface_at(ground, pose.at.x - beside), surface_at(ground, pose.at.x + beside))
}

// A sample of the mud that a boot at this x is in, or would be in.
pub fn soil_near(ground: Ground, x: F32, y: F32) -> Cell {
  var sample = Cell {}
  for offset in [-10, -5, 0, 5, 10] {
    at = grid.place_at(vec2(x + F32(offset), y))
    proof within_stock(ground, at)
    cell = ground.cells[at]
    sample.sand += cell.sand
    sample.ooze += cell.ooze
    sample.clay += cell.clay
  }

  sample
}
