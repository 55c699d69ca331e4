// The top of the mud just behind the cut. It follows the mounds and bridges the gaps between them,
// so a gap is seen as a hole that has a far side.
import shading { mix }
import ../flat/grid
import ../flat/terrain
import ../walk/crossing { Crossing }
import ../walk/press

// No hole is wider than this many columns.
const span = 17

// There's a y for each column.
pub data Lip { heights: List<F32> } where heights.size == grid.columns

pub fn Lip.of(crossing: Crossing) -> Lip {
  tops = List.filled_by(grid.columns, column => press.surface_at(crossing.ground, F32(column)))
  bridged = List.filled_by(grid.columns, column => {
    left = highest(tops[max(column - span, 0)..column + 1])
    right = highest(tops[column..min(column + span, grid.columns)])
    laid = terrain.surface(crossing.seed, F32(column) + 0.5)
    min(mix(max(left, right), tops[column], 0.12), laid) + 0.3
  })

  Lip {
    heights: List.filled_by(
      grid.columns,
      column => mean(bridged[max(column - 2, 0)..min(column + 3, grid.columns)]),
    ),
  }
}

// It follows slowly, so mud that's only riding by on a boot doesn't move it.
pub fn Lip.follow(edit self, crossing: Crossing) {
  if crossing.tick % 4 != 0 { return }
  goal = Lip.of(crossing)
  for column, edit height in @heights { height = mix(height, goal.heights[column], 0.08) }
}

fn highest(tops: [F32]) -> F32 {
  var y = F32(grid.rows)
  for top in tops { y = min(y, top) }
  y
}

fn mean(values: [F32]) -> F32 {
  var sum: F32 = 0.0
  for value in values { sum += value }
  sum / F32(values.size)
}
