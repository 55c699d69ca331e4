// Mud creeps into any gap beside it and falls into any gap below it, so cracks and holes close.
import ./cell { Cell, full }
import ./grid { Column, Place, Row }
import ./ground { Ground }
import ./shove { shove }
import ./terrain

// Mud is slow, so a tick only visits one column in this many.
const turns = 4

const nearly_full = full * 9 / 10

// A slope can stand if neighboring cells differ by no more than this, which leaves a dimple where a
// hole has been.
const steepest_rest = full / 6

// A wall is fed by the mud behind it, from as far as this many columns away.
const farthest_feed = 13

// How many units creep out of an upright wall in a turn.
fn softness(cell: Cell) -> Int { cell.blend(sand: 36, ooze: 80, clay: 18) }

pub fn advance(edit ground: Ground, tick: Size) {
  claim ground.sea == old ground.sea

  for column in tick % turns..grid.columns by turns {
    for row in reverse 0..grid.rows - 1 {
      if ground.at(column, row).mud() == 0 { continue }
      fall(edit ground, column, row)
      feed = (tick / turns + row) % farthest_feed
      creep(edit ground, column, row, -1, feed)
      creep(edit ground, column, row, 1, feed)
    }
  }
}

// Loose mud drops at once, but mud that clings to a wall only sags.
fn fall(edit ground: Ground, column: Column, row: Row) {
  (here, below) = (ground.at(column, row), ground.at(column, row + 1))
  if below.gap() == 0 { return }
  is_clinging = is_wall(ground, column - 1, row) or is_wall(ground, column + 1, row)
  most = if is_clinging { softness(here) } else { full }
  amount = min(most, min(here.mud(), below.gap()))
  slide(edit ground, grid.place(column, row), grid.place(column, row + 1), amount)
}

// Whether a cell of mud is standing on another one, in this column.
fn is_wall(ground: Ground, column: Int, row: Row) -> Bool {
  wall = Column.of(column) else return false
  min(ground.at(wall, row).mud(), ground.at(wall, row + 1).mud()) >= nearly_full
}

// `side` is -1 for the left and 1 for the right.
fn creep(edit ground: Ground, column: Column, row: Row, side: Int, feed: Int) {
  toward = Column.of(column + side) else return
  (here, beside) = (ground.at(column, row), ground.at(toward, row))
  push = beside.gap() - here.gap() - steepest_rest
  if push <= 0 { return }

  // Mud that's hanging over a gap has nothing to push off from.
  if here.gap() > steepest_rest and ground.at(column, row + 1).gap() > steepest_rest { return }
  rate = softness(here) * looseness(ground, toward, row)
  amount = min((push * rate).ceil_div(full), here.mud())
  slide(edit ground, grid.place(column, row), grid.place(toward, row), amount)
  settle(edit ground, close_up(edit ground, column, row, side, feed, amount), row, amount)
}

// Up to `feed` cells behind a wall follow it in, so it bulges instead of crumbling. Returns the
// column that's left short.
fn close_up(
  edit ground: Ground,
  wall: Column,
  row: Row,
  side: Int,
  feed: Int,
  amount: cell.Units,
) -> Column {
  var column = wall
  for _ in 0..feed {
    behind = Column.of(column - side) else break
    if ground.at(behind, row).mud() < nearly_full { break }
    slide(edit ground, grid.place(behind, row), grid.place(column, row), amount)
    column = behind
  }

  column
}

// Mud that a boot is working is churned, and mud that has been heaved up is cracked. Both slump
// faster than the rest.
fn looseness(ground: Ground, column: Column, row: Row) -> Int {
  if is_by_boot(ground, column, row) { 6 } else if F32(row) < terrain.level - 2.0 { 3 } else { 1 }
}

fn is_by_boot(ground: Ground, column: Column, row: Row) -> Bool {
  ground.at(max(column - 1, 0), row).boot + ground.at(min(column + 1, grid.columns - 1), row).boot
    > 0
}

// The mud above a cell that has lost some comes down to take its place, so the bank subsides.
fn settle(edit ground: Ground, column: Column, emptied: Row, lost: cell.Units) {
  for row in reverse 0..emptied {
    amount = min(lost, min(ground.at(column, row).mud(), ground.at(column, row + 1).gap()))
    if amount == 0 { return }
    slide(edit ground, grid.place(column, row), grid.place(column, row + 1), amount)
  }
}

// Mud is heavier than water, so any that's in its way goes back to where the mud was.
fn slide(edit ground: Ground, from: Place, to: Place, amount: cell.Units) {
  ground.move_mud(from, to, amount)
  ground.move_water(to, from, min(ground.cells[to].overflow(), ground.cells[to].free_water()))

  // Pores are rounded down, so that can be a unit more than there's room for.
  shove(edit ground, from, 1)
}
