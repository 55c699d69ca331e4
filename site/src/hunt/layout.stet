// Lays out a flat's cockles.
import random
import shading { vec2 }
import ../flat/grid { Column }
import ../flat/ground { Ground }
import ../flat/terrain
import ../walk/boot
import ../walk/crossing { front_boot }
import ../walk/stride
import ./cockle { Cockle, Kind, reach }

const least_apart = 8

// None is in the far bank, nor near enough to it for a boot that reaches one to be on it.
const last_column = 258

// How far a cockle's middle is below the deepest that a boot over it would sink.
const depth: F32 = 3.0

// The large ones choose first, since fewer columns suit them. There's always one left for a small
// cockle, since eleven others rule out at most 165 of the 172.
pub fn lay(seed: u16) -> List<Cockle> {
  ground = terrain.lay(seed)
  var columns = List.filled_by(last_column + 1, x => x).filter(can_be_reached)
  var rng = random.stream(seed, 1), cockles = List<Cockle>()
  rng.shuffle(edit columns)
  for kind in List.filled(4, Kind.large) + List.filled(8, Kind.small) {
    x = columns.first_where(x => kind == :small or is_clear_of_sand(ground, x))
      else panic("every flat has five patches of clay or ooze to step in")
    cockles.push(Cockle { kind, x, y: y_at(ground, x) })
    columns.retain(other => (other - x).abs() >= least_apart)
  }

  cockles.sorted_by(cockle => cockle.x)
}

// Short strides and long ones leave a gap after the first step, which later steps close.
fn can_be_reached(x: Int) -> Bool {
  fewest_strides = max(((F32(x - reach) - front_boot) / stride.longest).ceil(), 1.0)
  front_boot + fewest_strides * stride.shortest <= F32(x + reach)
}

fn y_at(ground: Ground, x: Column) -> F32 {
  var deepest: F32 = 0.0
  for landing in x - reach..=x + reach { deepest = max(deepest, stride.bed(ground, F32(landing))) }
  deepest + depth
}

// Sand under any part of the sole would let the boot go before a large cockle was up.
fn is_clear_of_sand(ground: Ground, x: Column) -> Bool {
  middle = vec2(F32(x), y_at(ground, x))
  [-boot.half_length, 0.0, boot.half_length].all(
    offset => ground.cells[grid.place_at(middle + vec2(offset, 0.0))].sand == 0
  )
}
