import ../flat/helpers { everything_fits, heave, level, top }
import ./helpers as walks { far_away }

// Presses a boot ten cells into level clay, at x = 100.
fn sink(edit ground: Ground) -> Pose {
  var pose = Pose { at: vec2(100.0, F32(top)) }
  for _ in 0..40 {
    lower = Pose { at: pose.at + vec2(0.0, 0.25) }
    _ = move_boot(edit ground, pose, lower, far_away)
    pose = lower
  }

  pose
}

test "a sinking boot heaves up as much mud as it takes the place of, on both sides" {
  var ground = level(:clay)
  pose = sink(edit ground)
  expect everything_fits(ground)
  expect ground.at(97, top + 9).boot == full and ground.at(97, top + 9).mud() == 0
  expect heave(ground, 85) > full / 2 and heave(ground, 115) > full / 2
  expect List.filled_by(grid.columns, column => heave(ground, column)).sum() == 0
  expect 10.0 <= depth(ground, pose) < 14.0
}

test "the mud closes over a sunken toe" {
  var ground = level(:clay)
  _ = sink(edit ground)
  expect ground.at(105, top + 2).mud() == full
}

test "a boot that's lifted leaves a hole, and none of itself" {
  var ground = level(:clay)
  var pose = sink(edit ground)
  for _ in 0..120 {
    higher = Pose { at: pose.at - vec2(0.0, 0.25) }
    _ = move_boot(edit ground, pose, higher, far_away)
    pose = higher
  }

  expect ground.cells.all(cell => cell.boot == 0)
  expect ground.at(97, top + 9).air() == full and everything_fits(ground)
}
