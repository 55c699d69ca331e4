// Pushes mud and water out of a cell that has too much in it.
import ./grid { Place }
import ./ground { Ground }

// The way that the overflow goes: `reach` columns to the right, or to the left if that's negative,
// and up. It starts out level and curves upward, as a slip in real mud does.
//
// Each cell on the way takes in what the last one passed on, and passes on as much of its own. So
// the layers bend, and the surface heaves where the route comes out.
pub fn shove(edit ground: Ground, from: Place, reach: Int) {
  var here = from, travelled = 0
  while ground.cells[here].overflow() > 0 {
    next = next_on_route(ground, here, reach, travelled) else return
    pass_overflow(edit ground, here, next)
    here = next
    travelled += 1
  }
}

// A route that meets a boot or the top of the grid goes on sideways, past its reach. It only ends
// in a top corner, where the overflow would have to stay.
fn next_on_route(ground: Ground, here: Place, reach: Int, travelled: Int) -> Place? {
  (column, row) = (grid.column_of(here), grid.row_of(here))
  is_blocked = row == 0 or (reach != 0 and ground.cells[here].boot > 0)
  side = if travelled >= reach.abs() and not is_blocked { 0 } else if reach < 0 { -1 } else { 1 }
  next_column = grid.Column.of(column + side) else column
  is_level = next_column != column and (is_blocked or travelled < reach.abs() / 2)
  grid.place(next_column, try grid.Row.of(if is_level { row } else { row - 1 }))
}

// Free water gives way before mud does.
fn pass_overflow(edit ground: Ground, from: Place, to: Place) {
  ground.move_water(from, to, min(ground.cells[from].overflow(), ground.cells[from].free_water()))
  ground.move_mud(from, to, min(ground.cells[from].overflow(), ground.cells[from].mud()))
}
