fn ticks_to_slip(take foot: Foot, pull: Force) -> Int? {
  for tick in 1..=600 {
    foot.strain(pull)
    if foot.is_out() { return tick }
  }

  none
}

test "a pull that only equals the grip can be kept up, and a harder one slips sooner" {
  expect ticks_to_slip(Foot(), 72) is none
  expect ticks_to_slip(Foot(), 73) == 100
  expect ticks_to_slip(Foot(), 100) == 34
}

test "easing off lets the heel back in" {
  var foot = Foot()
  for _ in 0..20 { foot.strain(100) }
  for _ in 0..30 { foot.strain(40) }
  expect foot.slide == 0
}

test "a foot that has been out slips more easily" {
  var foot = Foot()
  foot.put_back()
  expect ticks_to_slip(foot, 70) is not none
}

test "each slip takes 8 from the grip, down to 48" {
  var foot = Foot()
  for grip in [64, 56, 48, 48] {
    foot.put_back()
    expect foot.grip == grip and foot.slide == 0
  }
}
