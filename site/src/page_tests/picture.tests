// What the picture shows.
import shading { vec2 }
import test_tabs { BrowserTab, becomes_true, css, wait }
import ../helpers/tugs { leaning }
import ../picture/bucket { Flight }
import ../walk/leg { Tug }
import ./helpers/colors {
  any_color, color_at, color_from_afar, draw, is_air, is_bucket, is_dark, is_gold, is_green_stripe,
  is_pink, is_red, is_violet, is_water, stretches,
}
import ./helpers/moves { drag_to, open_in_clay, press_and_pull }
import ./helpers/tabs { hint, open_flat, tally }
import ./helpers/twin { Twin, bucket_middle, cockles_of }

with test_tabs

test "the first screen has a sky, each of the soils, and two boots in the mud" {
  set_time_limit(12m)
  tab = open_flat()
  draw(tab)
  (sky, sand) = (color_at(tab, 0.0, -42.0), color_at(tab, 25.0, 25.0))
  (clay, ooze) = (color_at(tab, 65.0, 26.0), color_at(tab, 93.0, 25.0))
  expect sky.b > 190 and sky.b >= sky.r
  expect sand.r > 150 and sand.r > sand.g > sand.b + 25
  expect 95 < clay.r <= clay.b + 5 < 170
  expect ooze.b < ooze.g < ooze.r < 115
  expect is_red(color_at(tab, 39.0, 12.0)) and is_red(color_at(tab, 64.0, 12.0))
  expect not is_red(color_at(tab, 52.0, 12.0))
}

test "the walker stands in the boots, in a yellow coat and blue trousers" {
  set_time_limit(12m)
  tab = open_flat()
  draw(tab)
  (coat, face) = (color_at(tab, 52.5, -11.0), color_at(tab, 50.0, -26.5))
  expect coat.r > 210 and coat.g > 160 and coat.b < 70
  expect face.r > 200 and face.r > face.g > face.b > 90
  for x in [41.0, 62.0] {
    trousers = color_at(tab, x, -3.0)
    expect trousers.r < 60 and trousers.b > trousers.r + 35
  }
}

test "the flat has grass on its bank, a boat, and birds on the mud" {
  set_time_limit(12m)
  tab = open_flat()
  draw(tab)
  expect any_color(tab, -2.0, 4.0, 12.0, 6.0, color => color.g > 175 and color.g > color.b + 70)
  expect any_color(tab, 88.0, -2.5, 6.0, 1.5, color => color.r < 60 and color.b > 130)
  expect any_color(tab, 18.0, 4.0, 5.0, 3.0, color => color.r + color.g + color.b < 130)
}

test "a pull shows as a band on the leg and low pressure in the sand, and water fills the hollow" {
  set_time_limit(12m)
  tab = open_flat()
  draw(tab)
  expect is_red(color_at(tab, 42.0, 17.0)) and not is_violet(color_at(tab, 42.0, 21.0))

  press_and_pull(tab, 0.7)
  wait(2s)
  draw(tab)
  expect is_water(color_at(tab, 42.0, 18.8))
  expect any_color(tab, 39.0, 20.5, 6.0, 1.0, is_violet)
    and not is_violet(color_at(tab, 42.0, 35.0))
  expect any_color(tab, 34.0, 21.5, 16.0, 3.0, color => color.g > 205 and color.b > 215)
  band = color_at(tab, 39.0, -12.0)
  expect band.r > 230 and band.r > band.g > band.b
}

// Rocks the held leg from side to side by the arrow keys, and ends leaning forward.
fn rock_by_arrows(tab: BrowserTab, times: Int) {
  for k in 0..times * 2 {
    key = if k % 2 == 0 { "left" } else { "right" }
    tab.key_down(key)
    wait(400ms)
    if k < times * 2 - 1 { tab.key_up(key) }
  }
}

test "rocking opens a crack behind the boot, and then air puffs down it" {
  set_time_limit(12m)
  tab = open_flat()
  tab.set_frame_rate(15)
  expect becomes_true(15s, () => hint(tab) == ["Stuck in clay"])
  tab.click("Watch")
  wait(2s)

  // The camera has moved 26 cells on by now, so the second boot is about where the first one was.
  draw(tab)
  expect not any_color(tab, 33.0, 13.0, 3.5, 4.0, is_air)
  rock_by_arrows(tab, 5)
  draw(tab)
  expect any_color(tab, 33.0, 13.0, 3.5, 4.0, is_air)

  tab.click("Watch")
  expect becomes_true(15s, () => hint(tab) == ["Air is in!"])
  wait(70ms)
  draw(tab)
  expect any_color(tab, 33.0, 13.0, 10.0, 9.0, color => min(color.r, color.b) > 228)
}

test "at a tenth of a second a side, the boot is seen to rock and a crack opens behind it" {
  set_time_limit(12m)
  tab = open_in_clay()
  wait(1500ms)
  press_and_pull(tab, 0.65)
  for stroke in 0..9 {
    is_forward = stroke % 2 == 1
    drag_to(tab, 0.65, lean: if is_forward { 1.0 } else { -1.0 })
    wait(30ms)
    if stroke < 7 {
      wait(70ms)
      continue
    }

    // These points are at the front and the back of the boot's shaft, near its cuff.
    draw(tab)
    expect is_red(color_at(tab, 41.7, 8.4)) == is_forward
    expect is_red(color_at(tab, 34.5, 10.0)) != is_forward

    // This one is in the crack, which the boot swings back into. Trickles are as pale as air, but
    // they keep to the mud.
    expect is_air(color_at(tab, 34.7, 14.5)) == is_forward
  }
}

test "a foot that has slipped shows its striped sock above the empty boot" {
  set_time_limit(12m)
  tab = open_flat()
  draw(tab)
  expect not any_color(tab, 37.0, -11.0, 3.0, 6.0, is_green_stripe)
  press_and_pull(tab, 1.0)
  wait(1500ms)
  draw(tab)
  expect any_color(tab, 37.0, -11.0, 3.0, 6.0, is_green_stripe)
  expect is_red(color_at(tab, 39.0, 9.0))
}

test "a whole crossing leaves a row of holes, which the tide fills, and then another begins" {
  set_time_limit(40m)
  tab = open_flat()
  tab.set_frame_rate(15)
  wait(55s)
  expect becomes_true(60s, () => hint(tab) == ["Across, with both boots!"])
  expect tally(tab)[0] == "100% across" and tally(tab)[2] == "Slips: 0 of 3"

  tab.click("Watch")
  finished = tally(tab)
  wait(9s)
  draw(tab)
  expect stretches(tab, 16.5, is_dark) >= 4
  expect is_red(color_from_afar(tab, 319.0, -3.0))  // This is the hut's door.
  expect tally(tab) == finished

  wait(45s)
  draw(tab)
  expect stretches(tab, 15.0, is_water) >= 6

  tab.click("Watch")
  expect becomes_true(1s, () => hint(tab) == ["The tide is in"])
  expect tally(tab)[0] == "0% across"

  // The tide is still in on the new flat.
  wait(500ms)
  draw(tab)
  expect is_water(color_at(tab, 120.0, 13.2))
}

test "a cockle is seen to glow, creep up, go into the bucket and fall out of it" {
  set_time_limit(20m)
  var twin = Twin.watching((640, 360))
  twin.pass_until(world => world.crossing.phase is :swinging(_))
  twin.take_leg(0)
  twin.pass(40)
  twin.draw()

  // The boot is over 92, so it's 8 cells from the first cockle and 3 from the second.
  [missed, laid, ..] = cockles_of(twin.world) else panic("a flat has twelve")
  expect (twin.world.crossing.phase, missed.x, laid.x) == (:swinging(92.0), 84, 95)
  expect is_pink(twin.color_at(missed.middle())) and is_gold(twin.color_at(laid.middle()))
  expect twin.shows_glow(laid) and not twin.shows_glow(missed)
  expect is_bucket(twin.color_at(bucket_middle(twin.world)))

  twin.watch_again()
  twin.pass_until(world => world.crossing.strides == 2)
  twin.pass(2)
  expect twin.tab.texts(css("h2, .need")) == ["A large cockle!", "needs 60"]
  twin.pass_until(world => cockles_of(world)[1].drawn > 100)
  twin.draw()
  risen = cockles_of(twin.world)[1]
  expect is_gold(twin.color_at(risen.middle())) and not is_gold(twin.color_at(laid.middle()))
  expect not twin.shows_glow(risen)

  twin.pass_until(world => world.crossing.strides == 3)
  twin.draw()
  expect twin.tab.texts(css(".haul strong")) == ["Bucket: 3"]
  expect not is_gold(twin.color_at(risen.middle()))
  expect is_gold(
    twin.color_at(twin.world.animation.bucket_hand(twin.world.crossing) + vec2(0.0, 3.9))
  )

  twin.take_leg(100)
  twin.pass_until(
    world => world.animation.bucket.flights.any(flight => flight.to == :lost and flight.age > 45)
  )
  twin.draw()
  expect twin.tab.texts(css(".haul strong")) == ["Bucket: 0"]
  expect not is_gold(
    twin.color_at(twin.world.animation.bucket_hand(twin.world.crossing) + vec2(0.0, 3.9))
  )

  // The page's pull took a moment to build up, so its cockle is a little way behind.
  flight = twin.world.animation.bucket.flights[0]
  way = List.filled_by(10, k => Flight { ..flight, age: flight.age - k }.at(flight.from))
  expect way.any(point => is_gold(twin.color_at(point)))
}

test "a new flat has its own cockles, and a plain crossing has none and no bucket" {
  set_time_limit(20m)
  var twin = Twin.watching((640, 360))
  twin.tab.click("New flat")
  twin.world.next_flat()
  twin.draw()
  [small, large, ..] = cockles_of(twin.world) else panic("a flat has twelve")
  points = [small.middle(), large.middle(), bucket_middle(twin.world)]
  expect is_pink(twin.color_at(points[0])) and is_gold(twin.color_at(points[1]))
  expect is_bucket(twin.color_at(points[2]))

  twin.tab.click("Cockles")
  twin.draw()
  colors = points.map(point => twin.color_at(point))
  expect not colors.any(color => is_pink(color) or is_gold(color) or is_bucket(color))
}

test "after an Undo the hole has gone and the small cockle glows, until the boot is aimed again" {
  set_time_limit(20m)
  var twin = Twin.watching((640, 360))
  twin.pass_until(world => world.crossing.phase is :swinging(_))
  twin.take_leg(0)
  twin.tab.point_at(css("canvas"), 100.0, 250.0)
  twin.held = leaning(-1.0)
  twin.pass(20)
  twin.tab.pointer_up()
  twin.held = Tug {}
  twin.pass(40)
  twin.draw()
  [small, large, ..] = cockles_of(twin.world) else panic("a flat has twelve")
  shaft = vec2(84.0, 17.0)
  expect (twin.world.crossing.other.landed_at, small.x, large.x) == (87.0, 84, 95)
  expect twin.color_at(shaft).r > 150 and not twin.shows_glow(small)

  twin.tab.click("Undo")
  twin.world.undo()
  twin.draw()
  clay = twin.color_at(shaft)
  expect 95 < clay.r <= clay.b + 5 < 170
  expect twin.shows_glow(small) and not twin.shows_glow(large)

  twin.take_leg(0)
  twin.pass(20)
  twin.draw()
  expect twin.world.crossing.phase == :swinging(92.0)
  expect twin.shows_glow(large) and not twin.shows_glow(small)
}

test "after an Undo a cockle that was up is seen at its first depth, and has to be drawn up again" {
  set_time_limit(20m)
  var twin = Twin.watching((640, 360))
  laid = cockles_of(twin.world)[1]
  twin.pass_until(world => cockles_of(world)[1].is_up())
  twin.draw()
  risen = cockles_of(twin.world)[1]
  expect is_gold(twin.color_at(risen.middle())) and not is_gold(twin.color_at(laid.middle()))

  twin.tab.click("Undo")
  twin.world.undo()
  twin.held = Tug {}
  twin.draw()
  expect is_gold(twin.color_at(laid.middle())) and not is_gold(twin.color_at(risen.middle()))

  twin.take_leg(0)
  wait(200ms)
  twin.tab.pointer_up()
  wait(3s)
  expect twin.tab.texts(css("h2, .need, .haul strong"))
    == ["A large cockle!", "needs 60", "Bucket: 0"]
}
