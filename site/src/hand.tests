import math { pi }
import ./flat/helpers { everything_fits }
import ./walk/crossing { Crossing }
import ./walk/grip { Force }
import ./walk/helpers as walks { stuck_in }

fn after(ticks: Int, edit hand: Hand) -> Tug {
  for _ in 1..ticks { _ = hand.tug() }
  hand.tug()
}

test "dragging up pulls and dragging sideways leans, from wherever the press was" {
  var hand = Hand()
  hand.press(vec2(50.0, 60.0))
  expect after(5, edit hand) == Tug { is_holding: true }

  hand.move(vec2(10.0, 47.0))
  tug = after(60, edit hand)
  expect tug.pull == 50 and tug.lean < -0.99

  hand.move(vec2(50.0, 90.0))
  expect after(60, edit hand).pull == 0
}

test "a pointer that isn't pressed does nothing" {
  var hand = Hand()
  hand.move(vec2(50.0, -60.0))
  expect after(5, edit hand) == Tug {}
}

test "the up arrow builds a pull, which lasts while rocking and fades once let go" {
  var hand = Hand()
  hand.set_arrow(:up, true)
  expect after(50, edit hand).pull == 55

  hand.set_arrow(:up, false)
  hand.set_arrow(:right, true)
  rocking = after(60, edit hand)
  expect rocking.pull == 55 and rocking.lean > 0.99

  hand.let_go()
  resting = after(60, edit hand)
  expect resting.pull == 0 and not resting.is_holding
}

// Drags up as hard as can be, until `is_enough` says to let go.
fn yank(edit crossing: Crossing, edit hand: Hand, is_enough: fn(Crossing) -> Bool) {
  hand.press(vec2(0.0, 0.0))
  hand.move(vec2(0.0, -reach.y))
  while not is_enough(crossing) { crossing.advance(hand.tug()) }
  hand.let_go()
}

test "letting go saves a foot whose heel is most of the way out" {
  var crossing = stuck_in(:clay), hand = Hand()
  yank(edit crossing, edit hand, now => now.held.foot.slide >= 70)
  for _ in 0..60 { crossing.advance(hand.tug()) }
  expect crossing.slips == 0 and crossing.held.foot.slide == 0
}

test "a foot that's put back by letting go doesn't start to slide out again" {
  var crossing = stuck_in(:clay), hand = Hand()
  yank(edit crossing, edit hand, now => now.slips == 1 and now.ticks_in_phase() > 90)
  for _ in 0..60 {
    crossing.advance(hand.tug())
    expect crossing.phase == :stuck and crossing.held.foot.slide == 0
  }
}

// The pointer can jump from side to side or sway smoothly, or the arrows can be held in turn.
type Style = jumps | sways | arrows

// The time that's spent on each side, in milliseconds.
type Pace = Int where 50 <= it <= 500

// `width` is the share of a full lean that the pointer goes to.
data Rocking { style: Style, pace: Pace, pull: Force, starts_forward: Bool, width: F32 = 1.0 }

// Sets the hand for a tick of rocking. The arrows have to build their pull first.
fn Rocking.move(self, edit hand: Hand, tick: Int) {
  sides = (F32(tick) + 0.5) * 1000.0 / 60.0 / F32(@pace) + if @starts_forward { 0.0 } else { 1.0 }
  sway = (sides * pi).sin()
  if @style == :arrows {
    is_building = tick < @pull * 10 / 11
    hand.set_arrow(:up, is_building)
    hand.set_arrow(:right, not is_building and sway > 0.0)
    hand.set_arrow(:left, not is_building and sway <= 0.0)
    return
  }

  lean = if @style == :sways { sway } else if sway > 0.0 { 1.0 } else { -1.0 }
  hand.press(vec2(0.0, 0.0))
  hand.move(vec2(lean * @width, F32(-@pull) / 100.0) * reach)
}

fn Rocking.frees(self, take crossing: Crossing, seconds: Int) -> Bool {
  var hand = Hand()
  for tick in 0..seconds * 60 {
    @move(edit hand, tick)
    crossing.advance(hand.tug())
    if crossing.phase != :stuck { break }
  }

  expect everything_fits(crossing.ground) and crossing.slips == 0
  crossing.phase is :swinging(_)
}

type FirmPull = Int where 56 <= it <= 72

test "rocking fully frees a boot within 15 seconds, at any brisk pace and by either control" (
  is_ooze: Bool,
  style: Style,
  pace: Pace,
  pull: FirmPull,
  starts_forward: Bool,
) {
  set_time_limit(120s)
  crossing = stuck_in(if is_ooze { :ooze } else { :clay })
  expect Rocking { style, pace, pull, starts_forward }.frees(crossing, 15)
}

test "the quickest paces work by either control, at the gentlest of those pulls" {
  set_time_limit(120s)
  crossing = stuck_in(each(:clay, :ooze))
  (style, pace) = (each(Style.all), each(50, 100))
  expect Rocking { style, pace, pull: 56, starts_forward: true }.frees(crossing, 15)
}

type Quick = Int where 50 <= it <= 300
type Easy = Int where 400 <= it <= 500

// The widths are those around the narrowest that works, where the pace could tip the balance.
test "quick rocking never leaves a boot stuck that an easy pace would free in seconds" (
  is_ooze: Bool,
  style: Style,
  quick: Quick,
  easy: Easy,
  pull: FirmPull,
  starts_forward: Bool,
) {
  set_time_limit(180s)
  crossing = stuck_in(if is_ooze { :ooze } else { :clay })
  for percent in 50..=80 by 5 {
    rocking = Rocking { style, pace: quick, pull, starts_forward, width: F32(percent) / 100.0 }
    expect rocking.frees(crossing, 15) or not Rocking { ..rocking, pace: easy }.frees(crossing, 12)
  }
}
