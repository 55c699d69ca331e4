// What holds a boot down: the drag of the mud on its sides, and the suction under its sole.
import ../flat/air
import ../flat/grid { Place }
import ../flat/ground { Ground }
import ../flat/seep { Pressure }
import ./grip { Force }

// The way that air gets to a sole, from there up to the sky.
pub type Vent = List<Place> where it.size > 0

// `tension` is the pull that the leg carries.
pub data Hold { tension: Force = 0, suction: Force = 0, vent: Vent? = none }

// Whether a connected path of air leads from the sky to the sole.
pub spec fn is_vented(ground: Ground, sole: [Place]) -> Bool {
  any path: List<Place> { air.is_path(ground, sole, path) }
}

// A sealed sole holds against any pull. One that air has reached gives way, so the leg only feels
// the drag.
pub fn hold(ground: Ground, sole: [Place], pull: Force, drag: Force) -> Hold {
  claim (result.vent is not none) == is_vented(ground, sole)
  claim if result.vent is some(path) { air.is_path(ground, sole, path) }
  claim result.suction == if is_vented(ground, sole) { 0 } else { max(pull - drag, 0) }
  claim result.tension == if is_vented(ground, sole) { min(pull, drag) } else { pull }

  match air.find_path(ground, sole) {
    some(path) => Hold { tension: min(pull, drag), vent: path }
    none => Hold { tension: pull, suction: max(pull - drag, 0) }
  }
}

// The pressure of the water under the sole.
pub fn Hold.pressure(self) -> Pressure { -@suction * 52 }

// There's a low pressure only while there's suction, and more suction always lowers it.
pub proof fn suction_lowers_pressure(gentle: Hold, hard: Hold) {
  claim (gentle.pressure() == 0) == (gentle.suction == 0)
  claim if hard.suction > gentle.suction { hard.pressure() < gentle.pressure() }
}

// Whether water fills more than half of the hollow under a sole.
pub fn is_flooded(ground: Ground, sole: [Place]) -> Bool {
  cells = hollow(ground, sole)
  cells.sum(at => ground.cells[at].free_water()) > cells.sum(at => ground.cells[at].air())
}

// Whether `at` is `top` or straight below it, with no full cell from the one down to the other.
spec fn is_open_below(ground: Ground, top: Place, at: Place) -> Bool {
  grid.column_of(at) == grid.column_of(top) and top <= at and every between: Place {
    if grid.column_of(between) == grid.column_of(top) and top <= between <= at {
      ground.cells[between].gap() > 0
    }
  }
}

// Whether `cells` has all that's open below `top`.
spec fn reaches_floor(ground: Ground, cells: [Place], top: Place) -> Bool {
  every at: Place {
    if is_open_below(ground, top, at) { cells.has(at) }
  }
}

// The cells under a sole that aren't full of mud, from the sole down to the floor.
pub fn hollow(ground: Ground, sole: [Place]) -> List<Place> {
  claim result.size <= sole.size * grid.rows

  // It goes all the way down to the floor, and nothing that's buried below that is part of it.
  claim every top in sole { reaches_floor(ground, result, top) }
  claim every at in result {
    any top in sole { is_open_below(ground, top, at) }
  }

  var cells = List<Place>()
  for k, top in sole {
    invariant every done in sole[..k] { reaches_floor(ground, cells, done) }
    invariant every done in cells { reaches_floor(ground, cells, done) }

    spec earlier = cells
    for at in top..grid.size by grid.columns {
      invariant every done in earlier { cells.has(done) }
      invariant every done in cells {
        earlier.has(done) or (done < at and is_open_below(ground, top, done))
      }

      invariant every above: Place {
        if above < at and top <= above and grid.column_of(above) == grid.column_of(top) {
          cells.has(above) and ground.cells[above].gap() > 0
        }
      }

      if ground.cells[at].gap() == 0 or cells.has(at) { break }
      cells.push(at)
    }

    prove reaches_floor(ground, cells, top)
  }

  cells
}
