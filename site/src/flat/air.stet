// Finds a way for air to get from the sky to somewhere in the ground.
import ./grid { Place }
import ./ground { Ground }

// Whether two cells share a side. Air can't squeeze between corners.
spec fn are_neighbors(a: Place, b: Place) -> Bool {
  (grid.column_of(a) == grid.column_of(b) and (a - b).abs() == grid.columns)
    or (grid.row_of(a) == grid.row_of(b) and (a - b).abs() == 1)
}

// Whether this is an unbroken line of cells with room for air, which begins at one of `starts`.
spec fn is_trail(ground: Ground, starts: [Place], trail: [Place]) -> Bool {
  trail.size > 0
    and starts.has(trail[0])
    and (every at in trail { ground.cells[at].lets_air_through() })
    and (every k in 1..trail.size { are_neighbors(trail[k - 1], trail[k]) })
}

// Whether this is a connected path of air from one of `starts` to the sky, which is the top row.
pub spec fn is_path(ground: Ground, starts: [Place], path: [Place]) -> Bool {
  is_trail(ground, starts, path) and path[path.size - 1] < grid.columns
}

// Searching from below is quick when there's no path, since a sealed hollow is small.
pub fn find_path(ground: Ground, starts: [Place]) -> List<Place>? {
  claim if result is some(path) { is_path(ground, starts, path) }
  claim if result is none {
    every path: List<Place> { not is_path(ground, starts, path) }
  }

  var trails = Map<Place, List<Place>>(), pending = List<Place>()
  for k, at in starts {
    invariant every start in starts[..k] { is_found(ground, trails, start) }

    if not ground.cells[at].lets_air_through() { continue }
    trails[at] = [at]
    pending.push(at)
  }

  while pending.pop() is some(at) {
    // A cell is only put in `pending` when it's first found.
    decreases grid.size - trails.size + pending.size
    invariant every start in starts { is_found(ground, trails, start) }
    invariant every end in pending { trails.has(end) }
    invariant every end, trail in trails {
      is_trail(ground, starts, trail) and trail[trail.size - 1] == end
    }

    invariant every end, _ in trails { pending.has(end) or is_dead_end(ground, trails, end) }

    proof pigeonhole_in_range(trails.keys(), end => end, 0, grid.size)
    trail = copy trails[at]
    if at < grid.columns { return trail }
    around = neighbors(at)
    spec searched = trails.size - pending.size
    for k, next in around {
      invariant trails.size - pending.size == searched
      invariant every seen in around[..k] { is_found(ground, trails, seen) }
      invariant every end, _ in trails {
        end == at or pending.has(end) or is_dead_end(ground, trails, end)
      }

      if trails.has(next) or not ground.cells[next].lets_air_through() { continue }
      trails[next] = trail + [next]
      pending.push(next)
    }
  }

  prove every path: List<Place> { not is_path(ground, starts, path) } by {
    if is_trail(ground, starts, path) { stays_underground(ground, starts, trails, path) }
  }

  none
}

// The one above comes last, so that the search tries it first.
fn neighbors(at: Place) -> List<Place> {
  claim every other: Place { result.has(other) == are_neighbors(at, other) }

  var found = List<Place>()
  if grid.row_of(at) < grid.rows - 1 { found.push(at + grid.columns) }
  if grid.column_of(at) > 0 { found.push(at - 1) }
  if grid.column_of(at) < grid.columns - 1 { found.push(at + 1) }
  if grid.row_of(at) > 0 { found.push(at - grid.columns) }
  found
}

spec fn is_found(ground: Ground, trails: Map<Place, List<Place>>, at: Place) -> Bool {
  trails.has(at) or not ground.cells[at].lets_air_through()
}

// Whether a cell is below the sky, and leads nowhere new.
spec fn is_dead_end(ground: Ground, trails: Map<Place, List<Place>>, at: Place) -> Bool {
  at >= grid.columns and every next: Place {
    not are_neighbors(at, next) or is_found(ground, trails, next)
  }
}

// Once every cell that was found is a dead end, no trail can get out of them.
proof fn stays_underground(
  ground: Ground,
  starts: [Place],
  trails: Map<Place, List<Place>>,
  trail: [Place],
) {
  require is_trail(ground, starts, trail)
  require every start in starts { is_found(ground, trails, start) }
  require every end, _ in trails { is_dead_end(ground, trails, end) }
  claim trails.has(trail[trail.size - 1])

  if trail.size > 1 {
    stays_underground(ground, starts, trails, trail[..trail.size - 1])
  }
}
