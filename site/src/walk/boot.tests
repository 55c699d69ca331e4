import ./plain { is_by_sole, is_under_sole }

test "a boot has a shaft and a toe, with nothing above the toe or below the sole" {
  expect distance(vec2(-3.0, -15.0)) < 0.0 and distance(vec2(6.0, -1.0)) < 0.0
  expect distance(vec2(5.0, -10.0)) > 0.0 and distance(vec2(0.0, 0.5)) > 0.0
}

test "leaning forward lifts the heel" {
  pose = Pose { at: vec2(100.0, 20.0), tilt: 0.2 }
  heel = pose.to_world(vec2(-7.0, 0.0))
  expect heel.y < 19.0 and pose.up().x > 0.0
  expect (pose.to_local(heel) - vec2(-7.0, 0.0)).length() < 0.001
}

test "the sole's cells are the two rows under the whole boot" {
  sole = Pose { at: vec2(100.0, 20.5) }.sole()
  for column in 93..107 {
    expect sole.has(grid.place(column, 20)) and sole.has(grid.place(column, 21))
  }

  expect sole.size == 28
}

// The rows of a column that the sole has cells in.
fn sole_rows(pose: Pose, column: Int) -> List<Int> {
  List.filled_by(grid.rows, row => row).filter(row => pose.sole().has(grid.place(column, row)))
}

test "the sole's cells rise with the heel and dip with the toe, or the other way round" {
  forward = Pose { at: vec2(100.0, 20.5), tilt: 0.24 }
  expect sole_rows(forward, 93) == [18, 19] and sole_rows(forward, 106) == [22, 23]

  backward = Pose { ..forward, tilt: -0.24 }
  expect sole_rows(backward, 93) == [22, 23] and sole_rows(backward, 106) == [18, 19]
}

test "wherever a boot is and however it leans, the sole's cells are those against its underside" {
  for k in 0..2000 {
    (across, down, lean) = (F32(k % 7) / 7.0, F32(k % 11) / 11.0, F32(k % 41 - 20) / 20.0)
    pose = Pose { at: vec2(100.0 + across, 20.0 + down), tilt: lean * 0.24 }
    sole = pose.sole()
    expect sole.all(at => is_by_sole(pose, at))
    for row in 15..27 {
      for column in 90..112 {
        at = grid.place(column, row)
        if not is_under_sole(pose, at) or sole.has(at) { continue }

        // A leaning sole can skip a cell, but air has to come through one of these to get to it.
        expect [at - 1, at + 1, at - grid.columns, at + grid.columns].all(next => sole.has(next))
      }
    }
  }
}
