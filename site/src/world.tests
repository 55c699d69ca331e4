// Tests that the panels leave the walker in sight.
import shading { Camera2d, Vec2, vec2 }
import test_tabs { BoundingBox, BrowserTab, TestColor, becomes_true, css, open_blank_tab, wait }
import ./picture/bucket { Flight }
import ./picture/camera { Camera }
import ./picture/cockles
import ./readout { Hint }
import ./walk/autopilot
import ./walk/boot { Pose }
import ./walk/grip { Force }

type Screen = (Int, Int)

const screens: List<Screen> = [
  (320, 568), (360, 640), (390, 664), (390, 844), (640, 360), (960, 600),
]

// A box of the world, in cells.
data Area { from: Vec2, to: Vec2 }

fn Area.around(points: [Vec2]) -> Area {
  var area = Area { from: points[0], to: points[0] }
  for point in points {
    area = Area { from: area.from.min(point), to: area.to.max(point) }
  }

  area
}

fn Area.in_pixels(self, camera: Camera, screen: Screen) -> BoundingBox {
  view = camera.view(F32(screen.0) / F32(screen.1))
  scale = F32(screen.1) / view.size.y
  (corner, size) = ((@from - view.top_left) * scale, (@to - @from) * scale)
  BoundingBox { x: F64(corner.x), y: F64(corner.y), width: F64(size.x), height: F64(size.y) }
}

// A boot, with this many cells under its sole.
fn boot_area(pose: Pose, under: F32) -> Area {
  (x, y) = (boot.half_length, -boot.height)
  corners = [vec2(-x, 0.0), vec2(x, 0.0), vec2(-x, y), vec2(x, y)].map(at => pose.to_world(at))
  area = Area.around(corners)
  Area { ..area, to: area.to + vec2(0.0, under) }
}

fn World.boot_areas(self) -> List<Area> {
  [boot_area(@crossing.held.pose, 5.0), boot_area(@crossing.other.pose, 0.0)]
}

// All of the head from its back to its nose, including what's under the hat.
fn World.face_area(self) -> Area {
  middle = @animation.posture.place(0.8, -20.0)
  Area { from: middle - vec2(5.6, 5.6), to: middle + vec2(6.5, 5.6) }
}

fn open_on(screen: Screen, is_touch: Bool) -> BrowserTab {
  tab = open_blank_tab()
  tab.add_gpu()
  if is_touch { tab.add_touch_screen() }
  tab.resize(screen.0, screen.1)
  tab.visit("/")
  tab.set_gpu_drawing(false)
  tab
}

fn is_inside(inner: BoundingBox, outer: BoundingBox) -> Bool {
  outer.x <= inner.x
    and inner.x + inner.width <= outer.x + outer.width
    and outer.y <= inner.y
    and inner.y + inner.height <= outer.y + outer.height
}

fn are_apart(boxes: [BoundingBox]) -> Bool {
  boxes.all(box => boxes.count(other => box.overlaps(other)) == 1)
}

// The panels are on the screen, and cover neither each other nor any of these boxes.
fn expect_clear(tab: BrowserTab, screen: Screen, sights: [BoundingBox]) {
  panels = tab.bounding_boxes(css(".panel"))
  window = BoundingBox { x: 0.0, y: 0.0, width: F64(screen.0), height: F64(screen.1) }
  expect panels.all(panel => is_inside(panel, window)) and are_apart(panels)
  for sight in sights { expect panels.filter(panel => panel.overlaps(sight)) == [] }
}

// A test can't see into the page, so it runs a world of its own to learn where the walker is.
fn World.watch(edit self, tab: BrowserTab, seconds: Int) {
  wait(1s * seconds)
  for _ in 0..seconds * 60 { @advance(autopilot.tug(@crossing)) }
  expect @crossing.phase == :stuck and tab.texts(css("h2")) == [@readout().hint.title]
}

fn World.sights(self, screen: Screen) -> List<BoundingBox> {
  (@boot_areas() + [@face_area()]).map(area => area.in_pixels(@animation.camera, screen))
}

// The picture has the boots and the face where this world does.
fn World.expect_drawn(self, tab: BrowserTab, screen: Screen) {
  tab.set_gpu_drawing(true)
  wait(35ms)
  tab.set_gpu_drawing(false)
  shaft = vec2(boot.shaft_middle, -11.5)
  points = [
    @crossing.held.pose.to_world(shaft),
    @crossing.other.pose.to_world(shaft),
    @animation.posture.place(2.5, -18.8),
  ]
  colors = points.map(point => {
    at = Area.around([point]).in_pixels(@animation.camera, screen)
    tab.color_at(css("canvas"), at.x, at.y)
  })

  expect colors[..2].all(red => red.r > 150 and red.g < 90 and red.b < 90)
  expect colors[2].r > 200 and colors[2].r > colors[2].g > colors[2].b > 90
}

const invitation = "Press anywhere to take the leg."

test "a watcher is invited, and can see the boots, the face and under the sole" with test_tabs {
  set_time_limit(180s)
  screen = each(screens)
  tab = open_on(screen, false)
  var world = World(1)
  for seconds in [2, 7] {
    world.watch(tab, seconds)
    expect tab.is_visible(invitation)
    expect_clear(tab, screen, world.sights(screen))
  }

  world.expect_drawn(tab, screen)
}

test "a boot that's deep in ooze is in sight on the smallest phone, played or watched"
    with test_tabs {
  set_time_limit(180s)
  tab = open_on(screens[0], true)
  var world = World(1)
  world.watch(tab, 16)
  expect world.readout().hint == :ooze and world.crossing.held.pose.at.y > 22.0

  tab.finger_down(css("canvas"), 160.0, 300.0)
  wait(1s)
  for _ in 0..60 { world.advance(Tug { is_holding: true }) }
  expect not tab.is_visible(invitation)
  expect_clear(tab, screens[0], world.sights(screens[0]))

  tab.finger_up()
  tab.tap("Watch")
  world.watch(tab, 1)
  expect tab.is_visible(invitation)
  expect_clear(tab, screens[0], world.sights(screens[0]))
  world.expect_drawn(tab, screens[0])
}

test "a finger that rests on the invitation takes the leg, and then pulls it" with test_tabs {
  set_time_limit(180s)
  tab = open_on((390, 664), true)
  box = tab.bounding_box(css(".invitation"))
  (x, y) = (box.x + box.width / 2.0, box.y + box.height / 2.0)
  tab.finger_down(css("canvas"), x, y)
  wait(2s)
  expect not tab.is_visible(invitation) and tab.texts(css(".gauge .number"))[0] == "0"

  // The hardest pull is a drag of 26 cells, and this screen is 68 cells wide.
  for pull in [20, 70] {
    tab.finger_move(css("canvas"), x, y - F64(pull) / 100.0 * 26.0 * 390.0 / 68.0)
    wait(600ms)
    expect tab.texts(css(".gauge .number"))[0] == "{pull}"
  }
}

// While a boot is stuck, the boots and the face keep to these parts of what this camera shows. The
// lowest that matters is under a tilted boot in ooze, while the camera looks up at the far bank.
const still_camera = Camera { x: 0.0, width: 68.0 }
const boots_room = Area { from: vec2(-27.0, -15.0), to: vec2(27.0, 37.5) }
const face_room = Area { from: vec2(-20.0, -39.5), to: vec2(27.0, -10.0) }

// Goes to every extreme in turn before freeing a boot. It rocks one that's still at its deepest,
// pulls too hard while leaning each way, and steps as far as `stride` leans.
fn tug_to_extremes(crossing: Crossing, stride: F32) -> Tug {
  ticks = crossing.ticks_in_phase()
  match crossing.phase {
    :stuck if ticks < 240 => Tug {
      is_holding: true,
      pull: if ticks >= 120 and crossing.held.foot.slide < 80 { 100 } else { 0 },
      lean: if ticks / (if ticks < 120 { 15 } else { 60 }) % 2 == 0 { 1.0 } else { -1.0 },
    }
    :swinging(_) => Tug { is_holding: ticks < 2, lean: stride }
    else => autopilot.tug(crossing)
  }
}

test "a stuck walker keeps to the room that the panels leave, all the way across" {
  set_time_limit(180s)
  (seed, stride) = each((u16(1), F32(-1.0)), (13, -1.0), (1, 0.3), (4, 0.8), (5, 1.0), (7, 1.0))
  var world = World(seed)
  while not world.crossing.is_over() {
    world.advance(tug_to_extremes(world.crossing, stride))
    if world.crossing.phase != :stuck { continue }
    for screen in screens {
      boxes = world.sights(screen)
      expect boxes[..2].all(box => is_inside(box, boots_room.in_pixels(still_camera, screen)))
      expect is_inside(boxes[2], face_room.in_pixels(still_camera, screen))
    }
  }

  expect world.crossing.phase == :across
}

// Each of the words, gauges and buttons is within a panel, clear of the others, and at least as
// high as a line of small type.
fn expect_readable(tab: BrowserTab) {
  panels = tab.bounding_boxes(css(".panel"))
  words = tab.bounding_boxes(css("h2, [role=status] p, .gauge > span, .tally span, button"))
  grip = tab.bounding_box(css(".grip"))
  parts = words + tab.bounding_boxes(css(".track, progress"))
  expect words.size == 13 and words.all(box => box.height >= 14.0)
  expect are_apart(parts) and not grip.overlaps(tab.bounding_box(css("[role=status] p")))
  expect (parts + [grip]).all(part => panels.any(panel => is_inside(part, panel)))
  expect not tab.overflows_horizontally(css(".panel, .gauge > span"))
}

fn shows(tab: BrowserTab, hint: Hint) -> Bool {
  tab.texts(css("h2, h2 + p")) == [hint.title, hint.advice]
}

// Waits for a hint, and then tries each screen with the invitation up.
fn expect_room_with(hint: Hint, tab: BrowserTab) {
  expect becomes_true(2m, () => shows(tab, hint))
  if not tab.is_visible(invitation) { tab.click("Watch") }
  for screen in screens {
    tab.resize(screen.0, screen.1)
    expect_clear(
      tab,
      screen,
      [boots_room, face_room].map(room => room.in_pixels(still_camera, screen)),
    )
    expect_readable(tab)
  }

  expect tab.is_visible(invitation) and shows(tab, hint)
}

test "the panels leave that room on each screen, with each hint for a stuck boot" with test_tabs {
  set_time_limit(10m)
  tab = open_on(screens[0], each(false, true))
  tab.set_frame_rate(15)
  for hint in [Hint.sand, :sliding, :clay, :vented, :ooze] { expect_room_with(hint, tab) }

  // Left alone, the walker would be across before the tide came in.
  tab.click("Watch")
  expect_room_with(:flooded, tab)
}

test "the same play leaves the same mud, water, boots and slips in a hunt as in a plain crossing" {
  set_time_limit(180s)
  var hunting = World.hunting(1), plain = World(1, tick: first_tick)
  while not plain.crossing.is_over() {
    is_rash = plain.crossing.strides == 7 and plain.crossing.slips == 0
    tug = if is_rash { Tug { is_holding: true, pull: 100 } } else { hunting.walkers_tug() }
    hunting.advance(tug)
    plain.advance(tug)
    if plain.crossing.tick % 30 == 0 { expect hunting.crossing == plain.crossing }
  }

  expect hunting.crossing == plain.crossing and plain.crossing.slips == 1
  expect hunting.hunt?.worth() != 0 and plain.hunt is none
}

test "Undo leaves no mound along the back of the cut, and no splash" {
  var world = World(1)
  while not world.can_undo() { world.advance(world.walkers_tug()) }
  noted = copy world
  for _ in 0..3 * 60 { world.advance(world.walkers_tug()) }
  expect world.animation.lip != noted.animation.lip
    and world.animation.specks != noted.animation.specks

  world.undo()
  expect (world.animation.lip, world.animation.specks, world.animation.posture)
    == (noted.animation.lip, noted.animation.specks, noted.animation.posture)
}

// A hunt on the page, and a world of the test's own that's given the same tugs.
type Twin { tab: BrowserTab, screen: Screen, world: World, held: Tug? = none }

fn Twin.watching(screen: Screen, is_touch: Bool) -> Twin {
  tab = open_on(screen, is_touch)
  tab.set_frame_rate(20)
  wait(100ms)
  tab.click("Cockles")
  tab.click("Watch")
  Twin { tab, screen, world: World.hunting(1) }
}

fn Twin.pass(edit self, frames: Int) {
  until = @world.crossing.tick + frames * 3
  @pass_until(world => world.crossing.tick == until)
}

// There are three ticks to a frame.
fn Twin.pass_until(edit self, is_there: fn(World) -> Bool) {
  var frames = 0
  while not is_there(@world) {
    for _ in 0..3 { @world.advance(@held else @world.walkers_tug()) }
    frames += 1
    expect frames < 2000
  }

  wait(50ms * frames)
}

// Takes the leg, and drags it up by this pull at once.
fn Twin.take_leg(edit self, pull: Force) {
  cell = 1.0 / F64(camera.close_scale(F32(@screen.0), F32(@screen.1)))
  @tab.point_at(css("canvas"), 160.0, 250.0)
  @tab.pointer_down()
  @tab.point_at(css("canvas"), 160.0, 250.0 - F64(pull) * 0.26 * cell)
  @held = Tug { is_holding: true, pull }
}

fn Twin.watch_again(edit self) {
  @tab.pointer_up()
  @tab.click("Watch")
  @held = none
}

fn Twin.draw(edit self) {
  @tab.set_gpu_drawing(true)
  @pass(2)
  @tab.set_gpu_drawing(false)
}

fn Twin.color_at(self, point: Vec2) -> TestColor {
  at = Area.around([point]).in_pixels(@world.animation.camera, @screen)
  @tab.color_at(css("canvas"), at.x, at.y)
}

fn World.cockles(self) -> List<Cockle> { @hunt?.cockles else [] }

fn World.bucket_middle(self) -> Vec2 {
  @animation.bucket_hand(@crossing)
    + vec2(0.0, bucket.handle + bucket.height / 2.0) * @animation.bucket_scale()
}

fn is_pink(color: TestColor) -> Bool { color.r > 200 and color.r - 50 > color.b > color.g + 5 }

// The coat is yellower than this.
fn is_gold(color: TestColor) -> Bool {
  color.r > 200 and 110 < color.g < color.r * 68 / 100 and color.b < 50
}

fn is_glow(color: TestColor) -> Bool { color.r > 235 and color.g > 225 and color.b > 140 }

fn is_bucket(color: TestColor) -> Bool {
  color.r < 60 and 115 < color.g < color.b and color.b > 165
}

fn Twin.shows_glow(self, cockle: Cockle) -> Bool {
  is_glow(@color_at(cockle.middle() + vec2(0.0, cockle.kind.radius + 0.5)))
}

test "a cockle is seen to glow, creep up, go into the bucket and fall out of it" with test_tabs {
  set_time_limit(5m)
  var twin = Twin.watching((640, 360), false)
  twin.pass_until(world => world.crossing.phase is :swinging(_))
  twin.take_leg(0)
  twin.pass(40)
  twin.draw()

  // The boot is over 92, so it's 8 cells from the first cockle and 3 from the second.
  [missed, laid, ..] = twin.world.cockles() else panic("a flat has twelve")
  expect (twin.world.crossing.phase, missed.x, laid.x) == (:swinging(92.0), 84, 95)
  expect is_pink(twin.color_at(missed.middle())) and is_gold(twin.color_at(laid.middle()))
  expect twin.shows_glow(laid) and not twin.shows_glow(missed)
  expect is_bucket(twin.color_at(twin.world.bucket_middle()))

  twin.watch_again()
  twin.pass_until(world => world.crossing.strides == 2)
  twin.pass(2)
  expect twin.tab.texts(css("h2, .need")) == ["A large cockle!", "needs 60"]
  twin.pass_until(world => world.cockles()[1].drawn > 100)
  twin.draw()
  risen = twin.world.cockles()[1]
  expect is_gold(twin.color_at(risen.middle())) and not is_gold(twin.color_at(laid.middle()))
  expect not twin.shows_glow(risen)

  twin.pass_until(world => world.crossing.strides == 3)
  twin.draw()
  expect twin.tab.texts(css(".haul strong")) == ["Bucket: 3"]
  expect not is_gold(twin.color_at(risen.middle()))
  expect is_gold(
    twin.color_at(twin.world.animation.bucket_hand(twin.world.crossing) + vec2(0.0, 3.9))
  )

  twin.take_leg(100)
  twin.pass_until(
    world => world.animation.bucket.flights.any(flight => flight.to == :lost and flight.age > 45)
  )
  twin.draw()
  expect twin.tab.texts(css(".haul strong")) == ["Bucket: 0"]
  expect not is_gold(
    twin.color_at(twin.world.animation.bucket_hand(twin.world.crossing) + vec2(0.0, 3.9))
  )

  // The page's pull took a moment to build up, so its cockle is a little way behind.
  flight = twin.world.animation.bucket.flights[0]
  way = List.filled_by(10, k => Flight { ..flight, age: flight.age - k }.at(flight.from))
  expect way.any(point => is_gold(twin.color_at(point)))
}

test "a new flat has its own cockles, and a plain crossing has none and no bucket" with test_tabs {
  set_time_limit(5m)
  var twin = Twin.watching((640, 360), false)
  twin.tab.click("New flat")
  twin.world.next_flat()
  twin.draw()
  [small, large, ..] = twin.world.cockles() else panic("a flat has twelve")
  points = [small.middle(), large.middle(), twin.world.bucket_middle()]
  expect is_pink(twin.color_at(points[0])) and is_gold(twin.color_at(points[1]))
  expect is_bucket(twin.color_at(points[2]))

  twin.tab.click("Cockles")
  twin.draw()
  colors = points.map(point => twin.color_at(point))
  expect not colors.any(color => is_pink(color) or is_gold(color) or is_bucket(color))
}

test "after an Undo the hole has gone and the small cockle glows, until the boot is aimed again"
    with test_tabs {
  set_time_limit(5m)
  var twin = Twin.watching((640, 360), false)
  twin.pass_until(world => world.crossing.phase is :swinging(_))
  twin.take_leg(0)
  twin.tab.point_at(css("canvas"), 100.0, 250.0)
  twin.held = Tug { is_holding: true, lean: -1.0 }
  twin.pass(20)
  twin.tab.pointer_up()
  twin.held = Tug {}
  twin.pass(40)
  twin.draw()
  [small, large, ..] = twin.world.cockles() else panic("a flat has twelve")
  shaft = vec2(84.0, 17.0)
  expect (twin.world.crossing.other.landed_at, small.x, large.x) == (87.0, 84, 95)
  expect twin.color_at(shaft).r > 150 and not twin.shows_glow(small)

  twin.tab.click("Undo")
  twin.world.undo()
  twin.draw()
  clay = twin.color_at(shaft)
  expect 95 < clay.r <= clay.b + 5 < 170
  expect twin.shows_glow(small) and not twin.shows_glow(large)

  twin.take_leg(0)
  twin.pass(20)
  twin.draw()
  expect twin.world.crossing.phase == :swinging(92.0)
  expect twin.shows_glow(large) and not twin.shows_glow(small)
}

test "after an Undo a cockle that was up is seen at its first depth, and has to be drawn up again"
    with test_tabs {
  set_time_limit(5m)
  var twin = Twin.watching((640, 360), false)
  laid = twin.world.cockles()[1]
  twin.pass_until(world => world.cockles()[1].is_up())
  twin.draw()
  risen = twin.world.cockles()[1]
  expect is_gold(twin.color_at(risen.middle())) and not is_gold(twin.color_at(laid.middle()))

  twin.tab.click("Undo")
  twin.world.undo()
  twin.held = Tug {}
  twin.draw()
  expect is_gold(twin.color_at(laid.middle())) and not is_gold(twin.color_at(risen.middle()))

  twin.take_leg(0)
  wait(200ms)
  twin.tab.pointer_up()
  wait(3s)
  expect twin.tab.texts(css("h2, .need, .haul strong"))
    == ["A large cockle!", "needs 60", "Bucket: 0"]
}

// A cockle that's glowing or being drawn up keeps to this part of what the still camera shows, and
// the middle of the bucket to the other. A glow can begin far to the right, before the camera has
// caught up.
const cockle_room = Area { from: vec2(-27.0, 11.0), to: vec2(56.0, 37.5) }
const bucket_room = Area { from: vec2(0.0, -18.0), to: vec2(27.0, 0.0) }

fn cockle_area(cockle: Cockle, glow: F32) -> Area {
  reach = vec2(1.0, 1.0) * (cockle.kind.radius + glow)
  Area { from: cockle.middle() - reach, to: cockle.middle() + reach }
}

fn World.cockle_areas(self) -> List<Area> {
  hunt = @hunt else return []
  if hunt.aimed_at(@crossing) is some(cockle) { return [cockle_area(cockle, cockles.glow_width)] }
  if hunt.wanted(@crossing) is some(cockle) { [cockle_area(cockle, 0.0)] } else { [] }
}

// Flat 24 has a deep cockle near the far bank, where the camera looks up.
test "the held boot's cockle and the bucket keep to their room, all the way across" {
  set_time_limit(180s)
  (seed, stride) = each((u16(5), some(F32(1.0))), (11, some(-1.0)), (5, none), (24, none))
  var world = World.hunting(seed), seen = 0
  while not world.crossing.is_over() {
    for area in world.cockle_areas() {
      expect is_inside(
        area.in_pixels(world.animation.camera, screens[0]),
        cockle_room.in_pixels(still_camera, screens[0]),
      )
      seen += 1
    }

    middle = Area.around([world.bucket_middle()]).in_pixels(world.animation.camera, screens[0])
    expect is_inside(middle, bucket_room.in_pixels(still_camera, screens[0]))
    world.advance(
      stride.map(lean => tug_to_extremes(world.crossing, lean)) else world.walkers_tug()
    )
  }

  expect world.crossing.phase == :across and seen > 0
}

// As well as the rest, a hunt has four more numbers, and may have a mark and a catch.
fn expect_hunt_readable(tab: BrowserTab) {
  panels = tab.bounding_boxes(css(".panel"))
  words =
    tab.bounding_boxes(css("h2, [role=status] p, .gauge > span, .tally span, .haul > *, button"))
  parts = words + tab.bounding_boxes(css(".track, progress"))

  // A mark has its words at the top, and below them is only its line across the track.
  marks = tab.bounding_boxes(css(".grip, .need")).map(mark => BoundingBox { ..mark, height: 10.0 })
  expect words.size == 17 + tab.count(css(".catch")) and words.all(box => box.height >= 14.0)
  expect are_apart(parts + marks)
  expect (parts + marks).all(part => panels.any(panel => is_inside(part, panel)))
  expect not tab.overflows_horizontally(css(".panel, .gauge > span, button"))
}

// Waits for a hint, and then tries each screen with the invitation up.
fn expect_room_in_hunt(hint: Hint, tab: BrowserTab, rooms: [Area]) {
  expect becomes_true(2m, () => shows(tab, hint))
  if not tab.is_visible(invitation) { tab.click("Watch") }
  for screen in screens {
    tab.resize(screen.0, screen.1)
    expect_clear(tab, screen, rooms.map(room => room.in_pixels(still_camera, screen)))
    expect_hunt_readable(tab)
  }

  expect tab.is_visible(invitation) and shows(tab, hint)
}

test "in a hunt the panels leave room for the walker, the cockle and the bucket" with test_tabs {
  set_time_limit(10m)
  tab = Twin.watching(screens[0], each(false, true)).tab
  tab.store(:local, "bests", `{"by_flat":[[1,20]]}`)
  rooms = [boots_room, face_room, cockle_room, bucket_room]
  for hint in [Hint.sand, :free, :clay, :vented, :large_cockle, :sliding, :small_cockle] {
    expect_room_in_hunt(hint, tab, rooms)
  }

  tab.click("Watch")
  expect_room_in_hunt(:flooded, tab, rooms)
  expect_room_in_hunt(:across, tab, [])
}

test "the panels leave that room for a boot that's still stuck in sand, in a hunt or not"
    with test_tabs {
  set_time_limit(5m)
  tab = open_on(screens[0], each(false, true))
  tab.set_frame_rate(15)
  tab.click("Watch")
  expect_room_with(:slow_sand, tab)
  tab.click("Cockles")
  expect_room_in_hunt(:slow_sand, tab, [boots_room, face_room, cockle_room, bucket_room])
}

// On each screen, the cockle and the bucket are in sight, and the panels can be read.
fn Twin.expect_on_each_screen(edit self, is_shown: fn(Twin) -> Bool) {
  for screen in screens {
    @screen = screen
    @tab.resize(screen.0, screen.1)
    @draw()
    middle = @world.bucket_middle()
    areas = @world.cockle_areas() + [Area { from: middle - 3.0, to: middle + 3.0 }]
    sights = areas.map(area => area.in_pixels(@world.animation.camera, screen))
    window = BoundingBox { x: 0.0, y: 0.0, width: F64(screen.0), height: F64(screen.1) }
    expect sights.all(sight => is_inside(sight, window))
    expect_clear(@tab, screen, sights)
    expect_hunt_readable(@tab)
    expect is_bucket(@color_at(middle)) and is_shown(self)
  }
}

test "on each screen, a hunt can be made out at a glow, as a cockle rises and at the end"
    with test_tabs {
  set_time_limit(10m)
  var twin = Twin.watching(screens[0], false)
  twin.pass_until(world => world.crossing.phase is :swinging(_))
  twin.pass(15)
  twin.take_leg(0)
  twin.pass(20)
  twin.expect_on_each_screen(now => now.shows_glow(now.world.cockles()[1]))

  twin.watch_again()
  twin.pass_until(world => world.cockles()[1].drawn > 30)
  twin.expect_on_each_screen(now => is_gold(now.color_at(now.world.cockles()[1].middle())))

  twin.pass_until(world => world.crossing.is_over())
  twin.pass(160)
  ending = "Catch: {twin.world.hunt?.worth() else 0}. It didn't count, since Watch was on."
  twin.expect_on_each_screen(now => now.tab.texts(css(".catch")) == [ending])
}

fn expect_room_for_undo(tab: BrowserTab, screen: Screen, is_hunt: Bool) {
  rooms = [boots_room, face_room, cockle_room, bucket_room][..if is_hunt { 4 } else { 2 }]
  expect_clear(tab, screen, rooms.map(room => room.in_pixels(still_camera, screen)))
  if is_hunt { expect_hunt_readable(tab) } else { expect_readable(tab) }
  button = tab.bounding_box("Undo")
  expect button.width >= 36.0 and button.height >= 36.0
  expect not tab.overflows_horizontally("Undo")
}

test "on each screen, a finger takes a step and undoes it, with the panels clear" with test_tabs {
  set_time_limit(10m)
  tab = open_on(screens[0], true)
  tab.set_frame_rate(20)
  is_hunt = each(false, true)
  if is_hunt {
    for button in ["Cockles", "Watch"] { tab.tap(button) }
  }

  expect becomes_true(15s, () => tab.texts(css("h2")) == ["Free!"])
  for screen in screens {
    tab.resize(screen.0, screen.1)
    tab.finger_down(css("canvas"), 160.0, 250.0)
    wait(200ms)
    tab.finger_up()
    expect becomes_true(4s, () => tab.texts(css("h2")) == ["Stuck in clay"])
    expect_room_for_undo(tab, screen, is_hunt)

    tab.tap("Undo")
    wait(1s)
    expect tab.texts(css("h2")) == ["Free!"] and tab.is_disabled("Undo")
    expect_room_for_undo(tab, screen, is_hunt)
  }
}
