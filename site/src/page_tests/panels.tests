// The panels can be read on each screen, and leave the walker and the cockles in sight.
import shading { vec2 }
import test_tabs { BoundingBox, BrowserTab, becomes_true, css, wait }
import ../helpers/tugs { pulling }
import ../hunt/cockle { Cockle }
import ../picture/camera { Camera }
import ../picture/cockles
import ../readout { Hint }
import ../walk/autopilot
import ../walk/boot { Pose }
import ../walk/crossing { Crossing }
import ../walk/leg { Tug }
import ../world { World }
import ./helpers/areas { Area, are_apart, color_seen_by, is_inside }
import ./helpers/colors { draw, is_bucket, is_gold, is_red }
import ./helpers/tabs { Screen, ending, hint, is_invited, open_flat, title_and_advice }
import ./helpers/twin { Twin, bucket_middle, cockles_of }

const screens: List<Screen> = [
  (320, 568), (360, 640), (390, 664), (390, 844), (640, 360), (960, 600),
]

type Mode = plain | hunt

// While a boot is stuck, the boots and the face keep to these parts of what this camera shows. The
// lowest that matters is under a tilted boot in ooze, while the camera looks up at the far bank.
const still_camera = Camera { x: 0.0, width: 68.0 }
const boots_room = Area { from: vec2(-27.0, -15.0), to: vec2(27.0, 37.5) }
const face_room = Area { from: vec2(-20.0, -39.5), to: vec2(27.0, -10.0) }

// A cockle that's glowing or being drawn up keeps to this part of what the still camera shows, and
// the middle of the bucket to the other. A glow can begin far to the right, before the camera has
// caught up.
const cockle_room = Area { from: vec2(-27.0, 11.0), to: vec2(56.0, 37.5) }
const bucket_room = Area { from: vec2(0.0, -18.0), to: vec2(27.0, 0.0) }

fn rooms(mode: Mode, screen: Screen) -> List<BoundingBox> {
  var areas: List<Area> = [boots_room, face_room]
  if mode == :hunt { areas.extend([cockle_room, bucket_room]) }
  areas.map(area => area.in_pixels(still_camera, screen))
}

// A boot, with this many cells under its sole.
fn boot_area(pose: Pose, under: F32) -> Area {
  (x, y) = (boot.half_length, -boot.height)
  corners = [vec2(-x, 0.0), vec2(x, 0.0), vec2(-x, y), vec2(x, y)].map(at => pose.to_world(at))
  area = Area.around(corners)
  Area { ..area, to: area.to + vec2(0.0, under) }
}

// All of the head from its back to its nose, including what's under the hat.
fn face_area(world: World) -> Area {
  middle = world.animation.posture.place(0.8, -20.0)
  Area { from: middle - vec2(5.6, 5.6), to: middle + vec2(6.5, 5.6) }
}

// The held boot, the other and the face.
fn sights(world: World, screen: Screen) -> List<BoundingBox> {
  (held, other) = (world.crossing.held.pose, world.crossing.other.pose)
  areas = [boot_area(held, 5.0), boot_area(other, 0.0), face_area(world)]
  areas.map(area => area.in_pixels(world.animation.camera, screen))
}

fn cockle_area(cockle: Cockle, glow: F32) -> Area {
  reach = vec2(1.0, 1.0) * (cockle.kind.radius + glow)
  Area { from: cockle.middle() - reach, to: cockle.middle() + reach }
}

fn cockle_areas(world: World) -> List<Area> {
  hunt = world.hunt else return []
  if hunt.aimed_at(world.crossing) is some(cockle) {
    return [cockle_area(cockle, cockles.glow_width)]
  }

  if hunt.wanted(world.crossing) is some(cockle) { [cockle_area(cockle, 0.0)] } else { [] }
}

fn window(screen: Screen) -> BoundingBox {
  BoundingBox { x: 0.0, y: 0.0, width: F64(screen.0), height: F64(screen.1) }
}

// The panels are on the screen, and cover neither each other nor any of these boxes.
fn expect_clear(tab: BrowserTab, screen: Screen, boxes: [BoundingBox]) {
  panels = tab.bounding_boxes(css(".panel"))
  expect panels.all(panel => is_inside(panel, window(screen))) and are_apart(panels)
  for box in boxes { expect panels.filter(panel => panel.overlaps(box)) == [] }
}

// Each of the words, gauges and buttons is within a panel, clear of the others, and at least as
// high as a line of small type. A hunt has four more numbers, and may have a mark and a catch.
fn expect_readable(tab: BrowserTab, mode: Mode) {
  panels = tab.bounding_boxes(css(".panel"))
  words =
    tab.bounding_boxes(css("h2, [role=status] p, .gauge > span, .tally span, .haul > *, button"))
  expect words.size == if mode == :hunt { 17 + tab.count(css(".catch")) } else { 13 }
  expect words.all(box => box.height >= 14.0)

  // A mark has its words at the top, and below them is only its line across the track.
  marks = tab.bounding_boxes(css(".grip, .need"))
  parts = words + tab.bounding_boxes(css(".track, progress"))
  expect are_apart(parts + marks.map(mark => BoundingBox { ..mark, height: 10.0 }))
  grip = tab.bounding_box(css(".grip"))
  expect not tab.bounding_boxes(css("[role=status] p")).any(line => grip.overlaps(line))
  expect (parts + marks).all(part => panels.any(panel => is_inside(part, panel)))
  expect not tab.overflows_horizontally(css(".panel, .gauge > span, button"))
}

// Once the walker is across, the camera draws back and there's no room to keep.
fn expect_room(tab: BrowserTab, mode: Mode, screen: Screen) {
  is_across = hint(tab) == [Hint.across.title]
  expect_clear(tab, screen, if is_across { [] } else { rooms(mode, screen) })
  expect_readable(tab, mode)
}

// Waits for a hint, and then tries each screen with the invitation up.
fn expect_room_with(tab: BrowserTab, mode: Mode, wanted: Hint) {
  words: List<Text> = [wanted.title, wanted.advice]
  expect becomes_true(2m, () => title_and_advice(tab) == words)
  if not is_invited(tab) { tab.click("Watch") }
  for screen in screens {
    tab.resize(screen.0, screen.1)
    expect_room(tab, mode, screen)
  }

  expect is_invited(tab) and title_and_advice(tab) == words
}

fn is_easy_to_tap(tab: BrowserTab, button: Str) -> Bool {
  box = tab.bounding_box(button)
  box.width >= 36.0 and box.height >= 36.0 and not tab.overflows_horizontally(button)
}

// Lets the walker go on alone, both on the page and in the test's own world.
fn watch(edit world: World, tab: BrowserTab, seconds: Int) {
  wait(1s * seconds)
  for _ in 0..seconds * 60 { world.advance(autopilot.tug(world.crossing)) }
  expect world.crossing.phase == :stuck and hint(tab) == [world.readout().hint.title]
}

// The picture has the boots and the face where this world does.
fn expect_drawn(world: World, tab: BrowserTab, screen: Screen) {
  draw(tab, time: 35ms)
  shaft = vec2(boot.shaft_middle, -11.5)
  points = [
    world.crossing.held.pose.to_world(shaft),
    world.crossing.other.pose.to_world(shaft),
    world.animation.posture.place(2.5, -18.8),
  ]
  colors = points.map(point => color_seen_by(tab, world.animation.camera, screen, point))
  expect colors[..2].all(is_red)
  expect colors[2].r > 200 and colors[2].r > colors[2].g > colors[2].b > 90
}

// On each screen, the cockle and the bucket are in sight, and the panels can be read.
fn Twin.expect_on_each_screen(edit self, is_shown: fn(Twin) -> Bool) {
  for screen in screens {
    @screen = screen
    @tab.resize(screen.0, screen.1)
    @draw()
    middle = bucket_middle(@world)
    areas = cockle_areas(@world) + [Area { from: middle - 3.0, to: middle + 3.0 }]
    boxes = areas.map(area => area.in_pixels(@world.animation.camera, screen))
    expect boxes.all(box => is_inside(box, window(screen)))
    expect_clear(@tab, screen, boxes)
    expect_readable(@tab, :hunt)
    expect is_bucket(@color_at(middle)) and is_shown(self)
  }
}

// Goes to every extreme in turn before freeing a boot. It rocks one that's still at its deepest,
// pulls too hard while leaning each way, and steps as far as `stride` leans.
fn tug_to_extremes(crossing: Crossing, stride: F32) -> Tug {
  ticks = crossing.ticks_in_phase()
  match crossing.phase {
    :stuck if ticks < 240 => Tug {
      is_holding: true,
      pull: if ticks >= 120 and crossing.held.foot.slide < 80 { 100 } else { 0 },
      lean: if ticks / (if ticks < 120 { 15 } else { 60 }) % 2 == 0 { 1.0 } else { -1.0 },
    }
    :swinging(_) => Tug { is_holding: ticks < 2, lean: stride }
    else => autopilot.tug(crossing)
  }
}

test "a stuck walker keeps to the room that the panels leave, all the way across" {
  set_time_limit(12m)
  (seed, stride) = each((u16(1), F32(-1.0)), (13, -1.0), (1, 0.3), (4, 0.8), (5, 1.0), (7, 1.0))
  var world = World(seed)
  while not world.crossing.is_over() {
    world.advance(tug_to_extremes(world.crossing, stride))
    if world.crossing.phase != :stuck { continue }
    for screen in screens {
      boxes = sights(world, screen)
      expect boxes[..2].all(box => is_inside(box, boots_room.in_pixels(still_camera, screen)))
      expect is_inside(boxes[2], face_room.in_pixels(still_camera, screen))
    }
  }

  expect world.crossing.phase == :across
}

// Flat 24 has a deep cockle near the far bank, where the camera looks up.
test "the held boot's cockle and the bucket keep to their room, all the way across" {
  set_time_limit(12m)
  (seed, stride) = each((u16(5), some(F32(1.0))), (11, some(-1.0)), (5, none), (24, none))
  var world = World.hunting(seed), seen = 0
  while not world.crossing.is_over() {
    for area in cockle_areas(world) {
      expect is_inside(
        area.in_pixels(world.animation.camera, screens[0]),
        cockle_room.in_pixels(still_camera, screens[0]),
      )
      seen += 1
    }

    middle = Area.around([bucket_middle(world)]).in_pixels(world.animation.camera, screens[0])
    expect is_inside(middle, bucket_room.in_pixels(still_camera, screens[0]))
    world.advance(
      stride.map(lean => tug_to_extremes(world.crossing, lean)) else world.walkers_tug()
    )
  }

  expect world.crossing.phase == :across and seen > 0
}

test "a watcher is invited, and can see the boots, the face and under the sole" with test_tabs {
  set_time_limit(12m)
  screen = each(screens)
  tab = open_flat(screen: screen)
  var world = World(1)
  for seconds in [2, 7] {
    watch(edit world, tab, seconds)
    expect is_invited(tab)
    expect_clear(tab, screen, sights(world, screen))
  }

  expect_drawn(world, tab, screen)
}

test "a boot that's deep in ooze is in sight on the smallest phone, played or watched"
    with test_tabs {
  set_time_limit(12m)
  tab = open_flat(screen: screens[0], is_touch: true)
  var world = World(1)
  watch(edit world, tab, 16)
  expect world.readout().hint == :ooze and world.crossing.held.pose.at.y > 22.0

  tab.finger_down(css("canvas"), 160.0, 300.0)
  wait(1s)
  for _ in 0..60 { world.advance(pulling(0)) }
  expect not is_invited(tab)
  expect_clear(tab, screens[0], sights(world, screens[0]))

  tab.finger_up()
  tab.tap("Watch")
  watch(edit world, tab, 1)
  expect is_invited(tab)
  expect_clear(tab, screens[0], sights(world, screens[0]))
  expect_drawn(world, tab, screens[0])
}

test "the panels leave that room on each screen, with each hint for a stuck boot" with test_tabs {
  set_time_limit(40m)
  tab = open_flat(screen: screens[0], is_touch: each(false, true))
  tab.set_frame_rate(15)
  for wanted in [Hint.sand, :sliding, :clay, :vented, :ooze] {
    expect_room_with(tab, :plain, wanted)
  }

  // Left alone, the walker would be across before the tide came in.
  tab.click("Watch")
  expect_room_with(tab, :plain, :flooded)
}

test "in a hunt the panels leave room for the walker, the cockle and the bucket" with test_tabs {
  set_time_limit(40m)
  tab = Twin.watching(screens[0], is_touch: each(false, true)).tab
  tab.store(:local, "bests", `{"by_flat":[[1,20]]}`)
  for wanted in [Hint.sand, :free, :clay, :vented, :large_cockle, :sliding, :small_cockle] {
    expect_room_with(tab, :hunt, wanted)
  }

  tab.click("Watch")
  expect_room_with(tab, :hunt, :flooded)
  expect_room_with(tab, :hunt, :across)
}

test "the panels leave that room for a boot that's still stuck in sand, in a hunt or not"
    with test_tabs {
  set_time_limit(20m)
  tab = open_flat(screen: screens[0], is_touch: each(false, true))
  tab.set_frame_rate(15)
  tab.click("Watch")
  expect_room_with(tab, :plain, :slow_sand)
  tab.click("Cockles")
  expect_room_with(tab, :hunt, :slow_sand)
}

test "on each screen, a hunt can be made out at a glow, as a cockle rises and at the end"
    with test_tabs {
  set_time_limit(40m)
  var twin = Twin.watching(screens[0])
  twin.pass_until(world => world.crossing.phase is :swinging(_))
  twin.pass(15)
  twin.take_leg(0)
  twin.pass(20)
  twin.expect_on_each_screen(now => now.shows_glow(cockles_of(now.world)[1]))

  twin.watch_again()
  twin.pass_until(world => cockles_of(world)[1].drawn > 30)
  twin.expect_on_each_screen(now => is_gold(now.color_at(cockles_of(now.world)[1].middle())))

  twin.pass_until(world => world.crossing.is_over())
  twin.pass(160)
  said = "Catch: {twin.world.hunt?.worth() else 0}. It didn't count, since Watch was on."
  twin.expect_on_each_screen(now => ending(now.tab) == [said])
}

test "on each screen, a finger takes a step and undoes it, with the panels clear" with test_tabs {
  set_time_limit(40m)
  tab = open_flat(screen: screens[0], is_touch: true)
  tab.set_frame_rate(20)
  mode = each(Mode.all)
  if mode == :hunt {
    for button in ["Cockles", "Watch"] { tab.tap(button) }
  }

  expect becomes_true(15s, () => hint(tab) == ["Free!"])
  for screen in screens {
    tab.resize(screen.0, screen.1)
    tab.finger_down(css("canvas"), 160.0, 250.0)
    wait(200ms)
    tab.finger_up()
    expect becomes_true(4s, () => hint(tab) == ["Stuck in clay"])
    expect_room(tab, mode, screen)
    expect is_easy_to_tap(tab, "Undo")

    tab.tap("Undo")
    wait(1s)
    expect hint(tab) == ["Free!"] and tab.is_disabled("Undo")
    expect_room(tab, mode, screen)
    expect is_easy_to_tap(tab, "Undo")
  }
}
