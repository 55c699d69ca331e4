import ../helpers/moves { pull, rock_free, slip }
import ../hunt/helpers { over_one }
import ../walk/leg { Tug }

test "a cockle leaps from the mud to the bucket, and a spilled one falls from there to the mud" {
  hand = vec2(60.0, -20.0)
  var outing = over_one(:clay, :small, 42), bucket = Bucket()
  pull(edit outing, 64, 120)
  bucket.follow(outing.hunt, hand)
  expect bucket.flights == []

  rock_free(edit outing)
  leap = way_of_flight(edit bucket, outing.hunt, hand)
  expect leap[0] == outing.hunt.cockles[0].middle() and leap.size == 24
  expect (leap[23] - vec2(60.0, -15.0)).length() < 2.0

  while outing.crossing.phase != :stuck { outing.advance(Tug {}) }
  slip(edit outing)
  fall = way_of_flight(edit bucket, outing.hunt, hand)
  expect fall[0] == vec2(60.0, -15.0) and fall.size == 70 and fall[69].y > 10.0
}

fn way_of_flight(edit bucket: Bucket, hunt: Hunt, hand: Vec2) -> List<Vec2> {
  var way = List<Vec2>()
  loop {
    bucket.follow(hunt, hand)
    [flight] = bucket.flights else return way
    way.push(flight.at(hand))
  }
}
