// The walker: a child in a yellow raincoat and striped socks.
import shading { Rgb, Vec2, direction, mix, sin, smoothstep, srgb, vec2 }
import ../walk/boot { Pose }
import ./posture { Posture }
import ./stroke { Stroke, dot, line, outlined, taper }

const coat = srgb(0xffc81e)
const trousers = srgb(0x2c4a7c)
const socks = srgb(0x14a08c)
const skin = srgb(0xf0b48c)
const blush = srgb(0xee6a58)
const hair = srgb(0x5a301c)
const features = srgb(0x33242a)
const scarf = srgb(0xdc3428)

// A limb on the far side is behind the body, and in its shade.
pub type Side = near | far

// A leg whose foot has come `lift` cells up its boot. The toes point down to get through the shaft.
pub fn leg(pose: Pose, lift: F32, hip: Vec2, side: Side) -> List<Stroke> {
  shade: F32 = if side == :far { 0.7 } else { 1.0 }
  ankle = vec2(boot.shaft_middle - 0.4, -4.2 - lift)
  pointing = smoothstep(0.0, 7.0, lift) * 1.2 - smoothstep(16.0, 19.0, lift) * 0.8
  toe = ankle + direction(0.16 + pointing) * 7.4
  sock_top = pose.to_world(ankle - vec2(-0.4, mix(13.5, 7.0, smoothstep(6.0, 19.0, lift))))
  sock = [
    taper(pose.to_world(ankle), pose.to_world(toe), 2.3, 1.5, socks * shade, style: :striped),
    taper(pose.to_world(ankle), sock_top, 2.3, 2.6, socks * shade, style: :striped),
  ]

  // The trouser leg leaves the sock in line with the boot, and curves over to the hip.
  (start, knee) = (sock_top + pose.up() * 2.0, sock_top + pose.up() * 5.0)
  curve = List.filled_by(9, k => {
    t = F32(k) / 8.0
    start.mix(knee, t).mix(knee.mix(hip, t), t)
  })

  cloth = List.filled_by(8, k => taper(curve[k], curve[k + 1], 3.0, 3.0, trousers * shade))
  outlined(sock) + outlined(cloth)
}

// `forearm` is the direction from the elbow to the hand.
data Arm { shoulder: Vec2, elbow: Vec2, forearm: Vec2 }

// The arms go out for balance, flail when the foot slips, and go up in delight. One that's carrying
// a bucket does much less of that, which keeps it away from the face.
fn Arm.of(body: Posture, time: F32, side: Side, is_carrying: Bool) -> Arm {
  way: F32 = if side == :far { -1.0 } else { 1.0 }
  swing = 0.55
    + body.effort * 0.9
    + body.joy * 1.3
    + sin(time * 1.7 + way) * 0.08
    + body.alarm * (1.0 + sin(time * 13.0 + way * 1.5) * 0.7)
  raised = if is_carrying { 0.85 + swing * 0.15 } else { swing }
  shoulder = body.place(-way * 1.6, -11.0)
  elbow = shoulder + direction(1.57 + way * raised) * 5.2
  Arm { shoulder, elbow, forearm: direction(1.57 + way * (raised + 0.45)) }
}

fn Arm.hand(self) -> Vec2 { @elbow + @forearm * 5.6 }

// A bucket is carried in the far hand, which is the one in front.
pub fn bucket_hand(body: Posture, time: F32) -> Vec2 {
  Arm.of(body, time, :far, is_carrying: true).hand()
}

pub fn arm(body: Posture, time: F32, side: Side, is_carrying: Bool = false) -> List<Stroke> {
  limb = Arm.of(body, time, side, is_carrying)
  cloth = coat * if side == :far { 0.75 } else { 1.0 }
  outlined([dot(limb.hand(), 1.5, skin)]) + outlined([
    taper(limb.shoulder, limb.elbow, 2.1, 1.9, cloth),
    taper(limb.elbow, limb.elbow + limb.forearm * 4.6, 1.9, 2.0, cloth, style: :hem),
  ])
}

pub fn body(body: Posture, time: F32) -> List<Stroke> {
  var strokes =
    outlined([taper(body.place(0.0, -10.5), body.place(0.0, 2.6), 4.2, 7.4, coat, style: :hem)])
  for k in 0..3 {
    strokes.push(dot(body.place(2.6 + F32(k) * 0.7, -9.0 + F32(k) * 3.6), 0.55, trousers))
  }

  strokes.push(line(body.place(-4.2, -1.8), body.place(-1.0, -1.4), 0.3, coat * 0.5))
  strokes + scarf_in_wind(body, time) + head(body)
}

fn scarf_in_wind(body: Posture, time: F32) -> List<Stroke> {
  var strokes: List<Stroke> = [
    taper(body.place(-2.6, -14.0), body.place(3.0, -13.6), 1.4, 1.4, scarf),
  ]
  var knot = body.place(-3.4, -14.0)
  for k in 0..5 {
    next = knot + direction(3.2 + sin(time * 5.0 - F32(k) * 1.1) * 0.4) * 1.9
    strokes.push(taper(knot, next, 1.0, 1.0, scarf))
    knot = next
  }

  outlined(strokes)
}

fn head(body: Posture) -> List<Stroke> {
  flushed = skin.mix(blush, body.effort * body.effort * 0.7)
  skull = outlined([
    dot(body.place(-3.4, -19.0), 3.2, hair),
    dot(body.place(0.8, -20.0), 5.6, flushed),
    dot(body.place(6.3, -19.2), 0.9, flushed),
  ])

  // The hat jumps when the walker is startled.
  hat_y = -23.4 - body.alarm * 1.3
  hat = outlined([
    taper(body.place(0.0, hat_y - 1.4), body.place(0.1, hat_y + 0.2), 4.7, 5.6, coat, style: :hem),
    taper(body.place(7.4, hat_y - 0.8), body.place(-4.0, hat_y + 0.7), 0.6, 1.0, coat),
    taper(body.place(-4.0, hat_y + 0.7), body.place(-8.2, hat_y + 3.2), 1.0, 0.6, coat),
  ])

  skull + face(body) + hat
}

// The eyes screw up with effort, and open wide with alarm.
fn face(body: Posture) -> List<Stroke> {
  squint = smoothstep(0.4, 0.6, body.effort) * (1.0 - body.alarm)
  var strokes: List<Stroke> = [dot(body.place(0.4, -17.9), 1.3, blush, alpha: 0.5)]
  for x in [F32(1.9), 4.9] {
    (left, right) = (body.place(x - squint * 0.6, -20.3), body.place(x + squint * 0.5, -20.1))
    strokes.push(dot(left, 1.1, shading.white, alpha: body.alarm))
    strokes.push(line(left, right, mix(0.56, 0.24, squint), features))
  }

  smile = 0.3 + body.joy * 0.7 - body.effort * 0.8
  middle = body.place(3.7, -17.1 + smile)
  strokes.push(line(body.place(2.4, -17.1), middle, 0.2, features, alpha: 1.0 - body.alarm))
  strokes.push(line(middle, body.place(4.8, -17.2), 0.2, features, alpha: 1.0 - body.alarm))
  strokes.push(dot(body.place(3.7, -16.9), body.alarm * 1.15, features, alpha: body.alarm))
  strokes
}
