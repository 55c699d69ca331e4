// Turns the pointer and the arrow keys into a tug on the leg.
import shading { Vec2, mix, vec2 }
import ./walk/leg { Tug }

// A drag this far sideways is the widest lean, and this far up is the hardest pull. Both are in the
// world's units.
pub const reach = vec2(9.0, 26.0)

pub type Arrow = up | down | left | right

data Drag { from: Vec2, to: Vec2 }

// `pull` runs from 0.0 to 1.0, and takes a moment to follow the player. `lean` changes sides at
// once, since any delay would narrow quick strokes.
pub type Hand { drag: Drag? = none, arrows: List<Arrow> = [], pull: F32 = 0.0, lean: F32 = 0.0 }

pub fn Hand.new() -> Hand { Hand {} }

// A press anywhere takes hold of the leg, and only the drag from there counts.
pub fn Hand.press(edit self, at: Vec2) { @drag = Drag { from: at, to: at } }

pub fn Hand.move(edit self, at: Vec2) {
  if edit @drag is some(drag) { drag.to = at }
}

pub fn Hand.let_go(edit self) { (@drag, @arrows) = (none, []) }

pub fn Hand.release_arrows(edit self) { @arrows = [] }

pub fn Hand.set_arrow(edit self, arrow: Arrow, is_down: Bool) {
  @arrows.retain(other => other != arrow)
  if is_down { @arrows.push(arrow) }
}

pub fn Hand.is_holding(self) -> Bool { @drag is not none or not @arrows.is_empty() }

// Call this once for each tick.
pub fn Hand.tug(edit self) -> Tug {
  claim never panics

  if @drag is some(drag) { @follow((drag.to - drag.from) / reach) } else { @follow_arrows() }
  Tug {
    is_holding: @is_holding(),
    pull: (@pull * 100.0).round().to_int_clamped(0, 100),
    lean: @lean,
  }
}

fn Hand.follow(edit self, offset: Vec2) {
  @pull = mix(@pull, (-offset.y).clamp(0.0, 1.0), 0.25)
  @lean = offset.x.clamp(-1.0, 1.0)
}

// The pull stays where it's been set for as long as any arrow is down, so one hand can rock as
// well.
fn Hand.follow_arrows(edit self) {
  change = if @arrows.is_empty() { -0.012 } else { @push(:up) * 0.011 - @push(:down) * 0.03 }
  @pull = (@pull + change).clamp(0.0, 1.0)

  // A lean takes a moment to build up, and the other arrow swings all of it across.
  side = @push(:right) - @push(:left)
  if side * @lean < 0.0 { @lean = -@lean }
  @lean = mix(@lean, side, 0.2)
}

fn Hand.push(self, arrow: Arrow) -> F32 {
  if @arrows.has(arrow) { 1.0 } else { 0.0 }
}
