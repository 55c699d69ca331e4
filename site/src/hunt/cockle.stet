// One cockle. It takes no room, so the mud knows nothing of it.
import shading { Vec2, vec2 }
import ../flat/grid { Column }
import ../timing { ticks_per_second }
import ../walk/grip { Force }

// `need` is the least suction that draws one up.
pub table Kind | worth: u8 | need: Force | radius: F32 {
  small        | 1         | 40          | 1.7
  large        | 3         | 60          | 2.4
}

// How far along the flat the middle of a sole can land from a cockle, and still reach it.
pub const reach = 3

// It takes this many ticks of enough suction to draw one up.
pub const ticks_to_draw = 2 * ticks_per_second

pub type Drawn = Int where 0 <= it <= ticks_to_draw

pub type Whereabouts = mud | bucket | lost

// `x` and `y` are where its middle is in the mud, or last was.
pub data Cockle { kind: Kind, x: Column, y: F32, drawn: Drawn = 0, whereabouts: Whereabouts = :mud }

pub fn Cockle.middle(self) -> Vec2 { vec2(F32(@x), @y) }

pub fn Cockle.is_up(self) -> Bool { @drawn == ticks_to_draw }

// Whether it's there to be had by a boot that lands at `landing`.
pub fn Cockle.is_reached_from(self, landing: F32) -> Bool {
  claim result == (@whereabouts == :mud and (landing - F32(@x)).abs() <= 3.0)

  @whereabouts == :mud and (landing - F32(@x)).abs() <= F32(reach)
}

// It goes an even share of the way that's left, so it meets the sole just as it's up.
pub fn Cockle.rise(edit self, sole_y: F32) {
  require not @is_up()

  y = @y + (sole_y + @kind.radius - @y) / F32(ticks_to_draw - @drawn)
  if y < @y { @y = y }
  @drawn += 1
}
