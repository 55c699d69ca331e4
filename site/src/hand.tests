fn after(steps: Int, edit hand: Hand) -> Tug {
  for _ in 1..steps { _ = hand.tug() }
  hand.tug()
}

test "dragging up pulls and dragging sideways leans, from wherever the press was" {
  var hand = Hand()
  hand.press(vec2(50.0, 60.0))
  expect after(5, edit hand) == Tug { is_holding: true }

  hand.move(vec2(10.0, 47.0))
  tug = after(60, edit hand)
  expect tug.pull == 50 and tug.lean < -0.99

  hand.move(vec2(50.0, 90.0))
  expect after(60, edit hand).pull == 0
}

test "a pointer that isn't pressed does nothing" {
  var hand = Hand()
  hand.move(vec2(50.0, -60.0))
  expect after(5, edit hand) == Tug {}
}

test "the up arrow builds a pull, which lasts while rocking and fades once let go" {
  var hand = Hand()
  hand.set_arrow(:up, true)
  expect after(50, edit hand).pull == 55

  hand.set_arrow(:up, false)
  hand.set_arrow(:right, true)
  rocking = after(60, edit hand)
  expect rocking.pull == 55 and rocking.lean > 0.99

  hand.let_go()
  resting = after(60, edit hand)
  expect resting.pull == 0 and not resting.is_holding
}
