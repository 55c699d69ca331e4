import ../walk/boot { Pose }
import ../walk/crossing { Crossing }

// Every x that a boot can land at and then be held, found by trying each lean from each of them.
fn landings() -> List<F32> {
  var found: List<F32> = [Crossing(1).other.pose.at.x], done = 0
  while done < found.size {
    for tenths in -10..=10 {
      x = stride.landing(Pose { at: vec2(found[done], 20.0) }, F32(tenths) / 10.0)
      if x < terrain.far_bank and not found.has(x) { found.push(x) }
    }

    done += 1
  }

  found[1..]
}

fn expect_laid_by_the_rules(seed: u16, landings: [F32]) {
  (cockles, ground) = (lay(seed), terrain.lay(seed))
  expect cockles.size == 12 and cockles.count(cockle => cockle.kind == :large) == 4
  expect cockles.sum(cockle => Int(cockle.kind.worth)) == 20
  for cockle in cockles {
    expect cockles.count(other => (other.x - cockle.x).abs() < 8) == 1
    soil = ground.at(cockle.x, grid.row_at(cockle.y))
    expect soil.mud() == 10_000 and (cockle.kind == :small or soil.sand == 0)

    reaching = landings.filter(x => (x - F32(cockle.x)).abs() <= 3.0)
    expect not reaching.is_empty()
    for x in reaching {
      expect cockle.kind.radius < cockle.y - stride.bed(ground, x) < 7.0
    }
  }
}

test "each of flats 1 to 50 has twelve cockles worth 20, apart, in reach and just under a boot" {
  set_time_limit(120s)
  spots = landings()
  for seed in 1..=50 { expect_laid_by_the_rules(u16(seed), spots) }
}

test "so does any other flat" (seed: u16) {
  set_time_limit(120s)
  expect_laid_by_the_rules(seed, landings())
}

test "a column can be reached just when some strides land within 3 cells of it" {
  spots = landings()
  for x in 0..=last_column {
    expect can_be_reached(x) == spots.any(spot => (spot - F32(x)).abs() <= 3.0)
  }
}

test "each flat has its own cockles, the same every time" {
  expect lay(1) == lay(1) and lay(1).map(cockle => cockle.x) != lay(2).map(cockle => cockle.x)
}
