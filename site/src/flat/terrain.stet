// Lays out a new flat: patches of sand, ooze and clay between two banks, on a bed of sand.
import random
import shading { noise, smoothstep, vec2 }
import ./cell { Cell, full }
import ./grid
import ./ground { Ground }

pub type Soil = sand | ooze | clay

// The y of the flat's surface, give or take its ripples.
pub const level: F32 = 14.0

// The far bank begins to rise at this x.
pub const far_bank: F32 = 262.0

const bank_height: F32 = 4.0
const patch_width: F32 = 27.0
const bed_top: F32 = 32.0

// A cell's soil is sampled at four points, so that the edge of a patch isn't jagged.
const quarters = [vec2(-0.38, -0.12), vec2(0.12, -0.38), vec2(0.38, 0.12), vec2(-0.12, 0.38)]

// The y of the surface before anyone has stepped on it. A bank rises at each end.
pub fn surface(seed: u16, x: F32) -> F32 {
  ripples = (noise(vec2(x / 19.0, F32(seed))) - 0.5) * 2.0
  bank = max(smoothstep(30.0, 0.0, x), smoothstep(far_bank, far_bank + 30.0, x))
  level + ripples * (1.0 - bank) - bank * bank_height
}

pub fn lay(seed: u16) -> Ground {
  soils = patches(seed)
  Ground(List.filled_by(grid.size, at => {
    (x, y) = (F32(grid.column_of(at)) + 0.5, F32(grid.row_of(at)) + 0.5)
    mud = ((y + 0.5 - surface(seed, x)) * F32(full)).to_int_clamped(0, full)
    soaked(mud, quarters.map(offset => soil_at(seed, soils, x + offset.x, y + offset.y)))
  }))
}

// The soil of each patch, from left to right. Every flat begins with one of each, easiest first,
// and ends on sand.
fn patches(seed: u16) -> List<Soil> {
  var rng = random.new(seed)
  var soils: List<Soil> = [:sand, :sand, :clay, :ooze]
  for _ in 0..2 {
    var three: List<Soil> = [:sand, :ooze, :clay]
    rng.shuffle(edit three)
    soils.extend(three)
  }

  soils + [:sand]
}

// The patches lean on each other, as layers that a creek has laid down do.
fn soil_at(seed: u16, soils: [Soil], x: F32, y: F32) -> Soil {
  waver = noise(vec2(x / 13.0 + F32(seed), y / 4.0)) - 0.5
  if y + waver * 4.0 > bed_top { return :sand }
  along = x + (y - level - 8.0) * 0.7 + waver * 7.0
  soils[(along / patch_width).to_int_clamped(0, soils.size - 1)]
}

// A cell of mud with full pores, which has equal parts of four soils.
fn soaked(mud: cell.Units, soils: [Soil]) -> Cell {
  ooze = mud * soils.count(soil => soil == :ooze) / 4
  clay = mud * soils.count(soil => soil == :clay) / 4
  dry = Cell { sand: mud - ooze - clay, ooze, clay }
  Cell { ..dry, water: dry.pores() }
}
