// The walker's bucket, and the cockles that are flying into it or falling out of it.
import shading { Vec2, smoothstep, srgb, vec2 }
import ../hunt/cockle { Kind, Whereabouts }
import ../hunt/hunt { Hunt }
import ./cockles
import ./stroke { Stroke, line, outlined }

const paint = srgb(0x1e9be0)
const wire = srgb(0xe8eef2)

// The rim hangs this far below the hand, and the bottom this far below the rim.
pub const handle: F32 = 5.0
pub const height: F32 = 6.0
pub const radius: F32 = 3.9

// How many ticks a cockle takes to get to the bucket, and to fall out of sight.
const leap_ticks = 24
const fall_ticks = 70

type Age = Int where 0 <= it <= fall_ticks

// A cockle that has gone `to` the bucket or been lost, and is still on its way. `number` is its
// position in the hunt's list.
pub data Flight { number: Int, kind: Kind, from: Vec2, to: Whereabouts, age: Age = 0 }

// `whereabouts` is where each cockle was in the last tick.
pub type Bucket { pub readonly flights: List<Flight> = [], whereabouts: List<Whereabouts> = [] }

pub fn Bucket.new() -> Bucket { Bucket {} }

pub fn Bucket.follow(edit self, hunt: Hunt, hand: Vec2) {
  for edit flight in @flights { flight.age = min(flight.age + 1, fall_ticks) }
  @flights.retain(flight => flight.age < if flight.to == :lost { fall_ticks } else { leap_ticks })
  for number, cockle in hunt.cockles {
    if cockle.whereabouts == (@whereabouts.get(number) else :mud) { continue }
    from = if cockle.whereabouts == :lost { hand + vec2(0.0, handle) } else { cockle.middle() }
    @flights.retain(flight => flight.number != number)
    @flights.push(Flight { number, kind: cockle.kind, from, to: cockle.whereabouts })
  }

  @whereabouts = hunt.cockles.map(cockle => cockle.whereabouts)
}

// Lost cockles are thrown by different amounts, so that each of them can be seen.
pub fn Flight.at(self, hand: Vec2) -> Vec2 {
  age = F32(@age)
  if @to == :lost {
    throw = vec2(F32(@number % 5) * 0.07 - 0.16, -0.36 - F32(@number % 3) * 0.06)
    return @from + throw * age + vec2(0.0, 0.012 * age * age)
  }

  share = age / F32(leap_ticks)
  @from.mix(hand + vec2(0.0, handle), share) - vec2(0.0, 50.0 * share * (1.0 - share))
}

pub fn Bucket.flight_strokes(self, hand: Vec2) -> List<Stroke> {
  @flights.flat_map(flight => {
    alpha = smoothstep(1.0, 0.8, F32(flight.age) / F32(fall_ticks))
    cockles.shell(flight.kind, flight.at(hand), turn: F32(flight.age) * 0.2, alpha: alpha)
  })
}

// The cockles that have landed in it show over the rim. It's all drawn at `scale` times its size.
pub fn Bucket.strokes(self, hunt: Hunt, hand: Vec2, scale: F32) -> List<Stroke> {
  (rim, side) = (vec2(0.0, handle), vec2(radius, 0.0))
  var all =
    outlined([line(rim - side, Vec2.zero(), 0.16, wire), line(rim + side, Vec2.zero(), 0.16, wire)])

  for turn, number in hunt.bucket {
    if @flights.any(flight => flight.number == number) { continue }
    heap = vec2(F32((turn + 1) % 3 - 1) * 2.0, -0.3 - F32(turn / 3) * 1.0)
    all.append(cockles.shell(hunt.cockles[number].kind, rim + heap, turn: heap.x * 0.2))
  }

  all.append(outlined(pail(rim)) + outlined([line(rim - side, rim + side, 0.45, wire)]))
  all.map(stroke => Stroke {
    ..stroke,
    from: hand + stroke.from * scale,
    to: hand + stroke.to * scale,
    radius: stroke.radius * scale,
    end_radius: stroke.end_radius * scale,
  })
}

// It's made of staves, which lean in toward the bottom.
fn pail(rim: Vec2) -> List<Stroke> {
  List.filled_by(7, k => {
    x = F32(k - 3) / 3.0 * (radius - 0.8)
    color = paint * (0.85 + F32(k) * 0.05)
    line(rim + vec2(x, 0.6), rim + vec2(x * 0.72, height - 0.7), 0.7, color)
  })
}
