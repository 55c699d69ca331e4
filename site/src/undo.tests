// Tests of taking back a step. page_tests/undo.tests has those of the button and the key.
import ./helpers/moves { land, play_until, pull, rest, rock_free, slip, start_down, take_step }
import ./helpers/tugs { rocking }
import ./hunt/cockle { Cockle }
import ./hunt/hunt { Hunt, first_tick }
import ./world { World }

fn expect_nothing_to_undo(world: World) {
  var undone = copy world
  undone.undo()
  expect not world.can_undo() and undone == world
}

test "Undo puts back every cell, both boots, the clock and the tide" {
  var world = World(1)
  rock_free(edit world)
  start_down(edit world, 0.0)
  noted = copy world.crossing
  land(edit world)
  pull(edit world, 60, 5 * 60)
  rest(edit world, 1)
  expect world.readout().hint == :clay and world.crossing.ground != noted.ground

  world.undo()
  now = world.crossing
  expect now.ground == noted.ground and now.pressures == noted.pressures
  expect (now.held, now.other, now.strides) == (noted.held, noted.other, 0)
  expect (now.walked, now.tick) == (noted.walked, noted.tick)
  expect world.readout().hint == :free
}

test "Undo leaves no mound along the back of the cut, and no splash" {
  var world = World(1)
  while not world.can_undo() { world.advance(world.walkers_tug()) }
  noted = copy world
  for _ in 0..3 * 60 { world.advance(world.walkers_tug()) }
  expect world.animation.lip != noted.animation.lip
    and world.animation.specks != noted.animation.specks

  world.undo()
  expect (world.animation.lip, world.animation.specks, world.animation.posture)
    == (noted.animation.lip, noted.animation.specks, noted.animation.posture)
}

test "there's a step to undo just from when a boot starts down until the next is free or it's over" {
  set_time_limit(120s)
  var world = World(1), is_down = false, chances = 0
  while not world.crossing.is_over() {
    world.advance(world.walkers_tug())
    if world.crossing.phase is :treading(_) and not is_down {
      (is_down, chances) = (true, chances + 1)
    }

    if world.crossing.phase is :swinging(_) | :across { is_down = false }
    expect world.can_undo() == is_down
  }

  expect chances == world.crossing.strides
  expect_nothing_to_undo(world)
}

test "Undo goes back one step and no more, and the step that's taken next can be undone" {
  var world = World(1)
  for _ in 0..2 {
    rock_free(edit world)
    expect_nothing_to_undo(world)
    take_step(edit world, 0.0)
  }

  for lean in [F32(-1.0), 1.0] {
    world.undo()
    expect world.crossing.strides == 1
    expect_nothing_to_undo(world)
    take_step(edit world, lean)
    expect world.crossing.other.pose.at.x == 117.0 + lean * 5.0
  }
}

test "slips and a wet sock are undone with the step, but a lost boot isn't" {
  var world = World(1)
  rock_free(edit world)
  take_step(edit world, 0.0)
  for _ in 0..2 {
    rest(edit world, 100)
    slip(edit world)
  }

  var undone = copy world
  undone.undo()
  expect (world.crossing.slips, world.readout().grip) == (2, 64)
  expect (undone.crossing.slips, undone.crossing.other.foot.grip) == (0, 72)

  rest(edit world, 100)
  slip(edit world)
  expect world.crossing.phase == :boot_lost
  expect_nothing_to_undo(world)
}

fn hunt_of(world: World) -> Hunt { world.hunt else panic("this is a hunt") }

fn worth(world: World) -> Int { hunt_of(world).worth() }

// The walker has gathered three cockles, and holds the boot that drew up the last in the air.
fn with_three_cockles() -> World {
  var world = World.hunting(1)
  play_until(edit world, now => hunt_of(now).bucket.size == 3, now => now.walkers_tug())
  world
}

test "what a slip spilled stays lost, and only another slip spills more" {
  set_time_limit(120s)
  var world = with_three_cockles()
  take_step(edit world, 0.0)
  before = hunt_of(world)
  slip(edit world)
  spilled = hunt_of(world)
  expect spilled.bucket.size == 1

  world.undo()
  take_step(edit world, 0.0)
  expect world.crossing.slips == 0
  for k, cockle in hunt_of(world).cockles {
    expect cockle == if cockle.whereabouts == :mud { before.cockles[k] } else { spilled.cockles[k] }
    expect cockle.whereabouts == spilled.cockles[k].whereabouts
  }

  expect hunt_of(world).bucket == spilled.bucket

  slip(edit world)
  expect hunt_of(world).bucket == []
}

// Rests until the hunt's clock is at this tick, and returns how many cockles the bucket has.
fn count_at(edit world: World, ticks: Int) -> Int {
  rest(edit world, first_tick + ticks - world.crossing.tick)
  hunt_of(world).bucket.size
}

test "what the sea took stays lost, and it takes one for each five seconds on the clock" {
  set_time_limit(120s)
  (undone_at, left) = each((94, 3), (97, 2), (101, 1))
  var world = with_three_cockles()
  take_step(edit world, 0.0)
  expect count_at(edit world, undone_at * 60) == left

  world.undo()
  for (seconds, before) in [(95, 3), (100, 2), (105, 1)] {
    expect count_at(edit world, seconds * 60 - 1) == min(before, left)
    expect count_at(edit world, seconds * 60) == min(before - 1, left)
  }
}

// The first boot has landed over a large cockle, and the second has just started down.
fn over_large_cockle() -> World {
  var world = World.hunting(1)
  rock_free(edit world)
  take_step(edit world, 0.0)
  rock_free(edit world)
  start_down(edit world, 0.0)
  world
}

fn large_cockle(world: World) -> Cockle { hunt_of(world).cockles[1] }

fn draw_up(edit world: World) {
  play_until(edit world, now => large_cockle(now).is_up(), now => now.walkers_tug())
}

test "a cockle that's up goes back to its first depth, and isn't gathered for nothing" {
  var world = over_large_cockle()
  laid = large_cockle(world)
  draw_up(edit world)
  world.undo()
  expect large_cockle(world) == laid

  take_step(edit world, 0.0)
  expect (world.readout().hint, world.readout().hunt?.need) == (:large_cockle, 60)
  rock_free(edit world, force: 48)
  expect large_cockle(world) == laid and worth(world) == 0
}

test "one that was up or half drawn takes the full two seconds again, and is gathered once" {
  drawn = each(60, 120)
  var world = over_large_cockle()
  play_until(edit world, now => large_cockle(now).drawn == drawn, now => now.walkers_tug())
  world.undo()
  take_step(edit world, 0.0)

  var ticks_of_suction = 0
  while not large_cockle(world).is_up() and world.crossing.phase == :stuck {
    world.advance(world.walkers_tug())
    if world.crossing.hold.suction >= 60 { ticks_of_suction += 1 }
  }

  rock_free(edit world)
  expect ticks_of_suction == 2 * 60 and hunt_of(world).bucket == [1] and worth(world) == 3
}

test "a cockle that has been gathered and spilled doesn't go back to the mud" {
  var world = over_large_cockle()
  draw_up(edit world)
  rock_free(edit world)
  expect worth(world) == 3
  take_step(edit world, 0.0)
  slip(edit world)
  expect worth(world) == 0

  world.undo()
  take_step(edit world, 0.0)
  expect worth(world) == 0 and large_cockle(world).whereabouts == :lost
}

test "waiting out the tide with an empty bucket, and then undoing, saves no cockle from it" {
  set_time_limit(120s)
  var world = over_large_cockle()
  expect count_at(edit world, 101 * 60) == 0
  world.undo()
  take_step(edit world, 0.0)
  draw_up(edit world)
  rock_free(edit world)
  expect count_at(edit world, 95 * 60 - 1) == 1 and count_at(edit world, 95 * 60) == 0
}

test "Undo doesn't change whether a hunt has been watched" {
  is_watched = each(false, true)
  var world = over_large_cockle()
  if is_watched { world.note_watched() }
  world.undo()
  expect hunt_of(world).was_watched == is_watched
}

test "in a hunt the walker takes a hanging boot to the best cockle in reach" {
  var world = World.hunting(1)
  rock_free(edit world)
  take_step(edit world, -1.0)
  world.undo()
  rest(edit world, 5 * 60)
  play_until(edit world, now => now.crossing.strides == 1, now => now.walkers_tug())
  expect world.crossing.other.landed_at == 95.0
}

test "a new flat, and turning hunting on or off, leave nothing to undo" {
  var world = over_large_cockle()
  if each(false, true) { world.next_flat() } else { world.toggle_hunting() }
  expect_nothing_to_undo(world)
}

// One world undoes its step at once, and the other as the boot sinks, lands or has been struggled
// with.
test "nothing that's done after a step leaves a trace in the mud once it's undone" {
  set_time_limit(120s)
  (seed, lean) = each((u16(1), F32(-1.0)), (2, 0.0), (3, 1.0))
  var direct = World(seed)
  rock_free(edit direct)
  start_down(edit direct, lean)
  var roundabout = copy direct
  for _ in 0..each(15, 60, 90) { roundabout.advance(rocking(roundabout.crossing, 80)) }
  expect roundabout.can_undo()

  roundabout.undo()
  expect roundabout.crossing.ground == direct.crossing.ground
  direct.undo()
  take_step(edit direct, -lean)
  take_step(edit roundabout, -lean)
  expect roundabout.crossing == direct.crossing
}
