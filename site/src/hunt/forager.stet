// What the walker does in a hunt when nobody is playing. It keeps to the autopilot's pauses.
import math { tau }
import ../flat/tide
import ../walk/autopilot
import ../walk/crossing { Crossing }
import ../walk/grip { Force }
import ../walk/leg { Tug }
import ../walk/stride
import ./cockle { Kind }
import ./hunt { Hunt }

// It gives up on a cockle after this many seconds.
const patience: F32 = 9.0

pub fn tug(crossing: Crossing, hunt: Hunt) -> Tug {
  claim never panics

  plain = autopilot.tug(crossing)
  if not plain.is_holding { return plain }
  if crossing.is_in_air() {
    return Tug { ..plain, lean: richest_lean(crossing, hunt) else plain.lean }
  }

  seconds = crossing.seconds_in_phase()
  is_worth_trying =
    seconds < patience and crossing.hold.vent is none and not tide.covers_flat(crossing.tick)
  if is_worth_trying and hunt.wanted(crossing) is some(cockle) {
    return Tug { is_holding: true, pull: drawing_pull(crossing, cockle.kind, seconds) }
  }

  // With the tide coming, there's no time to try a plain pull first.
  Tug { is_holding: true, pull: crossing.held.foot.grip - 8, lean: (seconds * tau * 1.8).sin() }
}

// A pull that has to be over the grip comes in bursts, and the heel slides back between them.
fn drawing_pull(crossing: Crossing, kind: Kind, seconds: F32) -> Force {
  (foot, needed) = (crossing.held.foot, kind.need + crossing.held.drag(crossing.ground) + 2)
  is_burst = seconds % 1.25 > 0.5 and foot.slide < 70
  if needed <= foot.grip or is_burst { needed } else { foot.grip - 8 }
}

// The lean that lands nearest to the best cockle in reach, if there is one.
fn richest_lean(crossing: Crossing, hunt: Hunt) -> F32? {
  var best: F32? = none, best_score: F32 = 0.0
  for fifths in -5..=5 {
    lean = F32(fifths) / 5.0
    x = stride.landing(crossing.other.pose, lean)
    cockle = hunt.cockles.first_where(cockle => cockle.is_reached_from(x)) else continue
    score = F32(cockle.kind.worth) * 10.0 - (x - F32(cockle.x)).abs()
    if score > best_score { (best, best_score) = (lean, score) }
  }

  best
}
