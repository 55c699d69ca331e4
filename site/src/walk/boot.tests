test "a boot has a shaft and a toe, with nothing above the toe or below the sole" {
  expect distance(vec2(-3.0, -15.0)) < 0.0 and distance(vec2(6.0, -1.0)) < 0.0
  expect distance(vec2(5.0, -10.0)) > 0.0 and distance(vec2(0.0, 0.5)) > 0.0
}

test "leaning forward lifts the heel" {
  pose = Pose { at: vec2(100.0, 20.0), tilt: 0.2 }
  heel = pose.to_world(vec2(-7.0, 0.0))
  expect heel.y < 19.0 and pose.up().x > 0.0
  expect (pose.to_local(heel) - vec2(-7.0, 0.0)).length() < 0.001
}

test "the sole's cells are the two rows under the whole boot" {
  sole = Pose { at: vec2(100.0, 20.5) }.sole()
  for column in 93..107 {
    expect sole.has(grid.place(column, 20)) and sole.has(grid.place(column, 21))
  }

  expect sole.size == 28
}
