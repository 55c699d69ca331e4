// The band by which the player holds the leg. It reddens as the pull nears the boot's grip.
import shading { smoothstep, srgb, vec2, white }
import ../hand
import ../walk/boot
import ../walk/leg { Leg, Tug }
import ./stroke { Stroke, dot, line, outlined }

const slack = srgb(0x50d060)
const taut = srgb(0xff8a00)
const too_taut = srgb(0xff2040)

pub fn strokes(leg: Leg, tug: Tug) -> List<Stroke> {
  if not tug.is_holding { return [] }
  strap = leg.pose.to_world(vec2(boot.shaft_middle, -boot.height - 1.2))
  handle = strap + vec2(tug.lean, F32(-tug.pull) / 100.0) * hand.reach
  nearness = smoothstep(-25.0, 0.0, F32(tug.pull - leg.foot.grip))
  color = if tug.pull > leg.foot.grip { too_taut } else { slack.mix(taut, nearness) }
  across = leg.pose.up().perpendicular() * 3.0
  outlined([
    line(strap - across, strap + across, 0.6, color),
    line(strap, handle, 0.5 - F32(tug.pull) * 0.003, color),
    dot(handle, 1.6, color),
  ]) + [dot(handle, 0.7, white)]
}
