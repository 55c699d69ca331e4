// The cut through the mudflat is a grid of square cells. A cell's side is the unit of length for
// the whole world, with x running to the right and y running down.
import shading { Vec2, vec2 }

// The last boot can land at 312, and the mud that it pushes can come up 45 columns farther on.
pub const columns = 360
pub const rows = 38
pub const size = columns * rows

pub type Column = Int where 0 <= it < columns
pub type Row = Int where 0 <= it < rows

// A cell's position in a list of all of them, which goes along each row from the top.
pub type Place = Int where 0 <= it < size

pub fn place(column: Column, row: Row) -> Place { row * columns + column }

pub fn column_of(at: Place) -> Column { at % columns }

pub fn row_of(at: Place) -> Row { at / columns }

// Each place is just one column and row, which the claims about neighbors rely on.
pub proof fn places_are_cells(at: Place, column: Column, row: Row) {
  claim (at == place(column, row)) == (column_of(at) == column and row_of(at) == row)
}

// These two give the column or the row that a point is in, or the nearest one if it's outside.
pub fn column_at(x: F32) -> Column { x.floor().to_int_clamped(0, columns - 1) }

pub fn row_at(y: F32) -> Row { y.floor().to_int_clamped(0, rows - 1) }

pub fn place_at(point: Vec2) -> Place { place(column_at(point.x), row_at(point.y)) }

pub fn center_of(at: Place) -> Vec2 { vec2(F32(column_of(at)), F32(row_of(at))) + 0.5 }
