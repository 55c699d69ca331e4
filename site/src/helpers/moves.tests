// The moves that tests play, each for many ticks. They work on a crossing, a hunt or a whole world.
import ../hunt/helpers { Outing }
import ../walk/crossing { Crossing }
import ../walk/grip { Force }
import ../walk/leg { Tug }
import ../world { World }
import ./tugs { leaning, pulling, rocking }

pub trait Playable {
  walk(self) -> read Crossing
  take_tug(edit self, tug: Tug)
}

Crossing is Playable {
  fn walk(self) -> read Crossing { self }
  fn take_tug(edit self, tug: Tug) { @advance(tug) }
}

Outing is Playable {
  fn walk(self) -> read Crossing { @crossing }
  fn take_tug(edit self, tug: Tug) { @advance(tug) }
}

World is Playable {
  fn walk(self) -> read Crossing { @crossing }
  fn take_tug(edit self, tug: Tug) { @advance(tug) }
}

pub fn play_until<T: Playable>(edit game: T, is_there: fn(T) -> Bool, tug: fn(T) -> Tug) {
  for _ in 0..150 * 60 {
    if is_there(game) { return }
    game.take_tug(tug(game))
  }

  panic("it never got there")
}

pub fn finish<T: Playable>(edit game: T, tug: fn(T) -> Tug) {
  play_until(edit game, now => now.walk().is_over(), tug)
}

pub fn rest<T: Playable>(edit game: T, ticks: Int) {
  for _ in 0..ticks { game.take_tug(Tug {}) }
}

pub fn pull<T: Playable>(edit game: T, force: Force, ticks: Int) {
  for _ in 0..ticks { game.take_tug(pulling(force)) }
}

// Pulls as hard as can be until the foot is out, which has to be within 40 ticks.
pub fn slip<T: Playable>(edit game: T) {
  limit = game.walk().tick + 40
  play_until(edit game, now => now.walk().is_foot_out(), _ => pulling(100))
  expect game.walk().tick <= limit
}

// Rocks until the boot is in the air, which has to be within 15 seconds.
pub fn rock_free<T: Playable>(edit game: T, force: Force = 56) {
  limit = game.walk().tick + 15 * 60
  play_until(edit game, now => now.walk().is_in_air(), now => rocking(now.walk(), force))
  expect game.walk().tick <= limit
}

// Aims the boot that's in the air, and lets go until it starts down.
pub fn start_down<T: Playable>(edit game: T, lean: F32) {
  game.take_tug(leaning(lean))
  play_until(edit game, now => now.walk().phase is :treading(_), _ => Tug {})
}

pub fn land<T: Playable>(edit game: T) {
  play_until(edit game, now => now.walk().phase is not :treading(_), _ => Tug {})
}

pub fn take_step<T: Playable>(edit game: T, lean: F32) {
  start_down(edit game, lean)
  land(edit game)
}
