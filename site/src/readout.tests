import ./flat/helpers { level }
import ./flat/terrain { Soil }

test "the hint names the soil that the held boot is in" {
  (soil, expected) = each((Soil.sand, Hint.sand), (:ooze, :ooze), (:clay, :clay))
  expect hint(Crossing.over(level(soil), 1)) == expected
}

test "the hint says when air has reached the sole" {
  var crossing = Crossing.over(level(:clay), 1)
  while crossing.hold.vent is none and crossing.tick < 900 {
    crossing.step(Tug { is_holding: true, lean: (F32(crossing.tick) / 9.0).sin() })
  }

  expect hint(crossing) == :vented
}

test "the hint says when the tide is in, and the clock counts minutes" {
  set_time_limit(120s)
  var crossing = Crossing.over(level(:sand), 1)
  for _ in 0..140 * 60 { crossing.step(Tug {}) }
  readout = Readout.of(crossing, Tug {})
  expect readout.hint == :flooded and readout.clock() == "2:20"
}
