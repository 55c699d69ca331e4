// Pushes mud and water out of a cell that has too much in it.
import ./grid { Place }
import ./ground { Ground }

pub type Run = Int where -grid.columns <= it <= grid.columns

// The overflow goes `run` columns to the right, or to the left if that's negative, and then slants
// up to the surface, as a slip in real mud does. With a run of zero it goes straight up.
//
// Each cell on the way takes in what the last one passed on, and passes on as much of its own. So
// the layers bend, and the surface heaves where the route comes out.
pub fn shove(edit ground: Ground, from: Place, run: Run) {
  var here = from, travelled = 0
  while ground.cells[here].overflow() > 0 {
    decreases way_left(here, run)
    invariant travelled + way_left(here, run) <= way_left(from, run)

    next = next_on_route(ground, here, run, travelled) else return
    pass_overflow(edit ground, here, next)
    here = next
    travelled += 1
  }
}

// A route only goes up and to one side, so it can't have more cells left than this.
spec fn way_left(here: Place, run: Int) -> Int {
  grid.row_of(here)
    + if run < 0 { grid.column_of(here) } else { grid.columns - grid.column_of(here) }
}

// A route stays level through a boot, and along the top of the grid. It only ends in a top corner,
// where the overflow would have to stay.
fn next_on_route(ground: Ground, here: Place, run: Run, travelled: Int) -> Place? {
  claim if result is some(next) { way_left(next, run) < way_left(here, run) }

  (column, row) = (grid.column_of(here), grid.row_of(here))
  side = if run < 0 { -1 } else if run > 0 or row == 0 { 1 } else { 0 }
  next_column = grid.Column.of(column + side) else column
  is_level =
    next_column != column and (travelled < run.abs() or row == 0 or ground.cells[here].boot > 0)
  grid.place(next_column, try grid.Row.of(if is_level { row } else { row - 1 }))
}

// Free water gives way before mud does.
fn pass_overflow(edit ground: Ground, from: Place, to: Place) {
  ground.move_water(from, to, min(ground.cells[from].overflow(), ground.cells[from].free_water()))
  ground.move_mud(from, to, min(ground.cells[from].overflow(), ground.cells[from].mud()))
}
