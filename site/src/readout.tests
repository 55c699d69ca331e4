import ./flat/terrain { Soil }
import ./helpers/moves { pull, rest, rock_free, slip }
import ./helpers/tugs { pulling, rocking, swaying, walking }
import ./hunt/cockle { Kind }
import ./hunt/helpers { Outing, on_flat, over_one }
import ./walk/helpers as walks { stuck_in }

test "the hint names the soil that the held boot is in" {
  (soil, expected) = each((Soil.sand, Hint.sand), (:ooze, :ooze), (:clay, :clay))
  expect hint(stuck_in(soil)) == expected
}

test "the hint says when air has reached the sole" {
  var crossing = stuck_in(:clay)
  while crossing.hold.vent is none and crossing.tick < 900 {
    crossing.advance(swaying(crossing, 0, 56.5))
  }

  expect hint(crossing) == :vented
}

test "the hint says when the tide is in, and the clock counts minutes" {
  set_time_limit(120s)
  var crossing = stuck_in(:sand)
  rest(edit crossing, 140 * 60)
  readout = Readout.of(crossing, Tug {})
  expect readout.hint == :flooded and readout.clock() == "2:20"
}

fn Outing.shown(self) -> (Hint, Force?) {
  readout = Readout.of(@crossing, Tug {}, hunt: @hunt)
  (readout.hint, readout.hunt?.need)
}

test "a cockle's hint replaces the soil's, and its need is marked, until it's up" {
  (kind, expected, need) = each((Kind.small, Hint.small_cockle, 40), (:large, :large_cockle, 60))
  expect over_one(:clay, kind, 46).shown() == (:clay, none)
  var outing = over_one(:clay, kind, 45)
  for _ in 0..4 {
    expect outing.shown() == (expected, need)
    pull(edit outing, 82, 30)
    expect outing.shown().0 == :sliding
    pull(edit outing, 50, 60)
  }

  expect outing.shown() == (:clay, none)
}

test "it doesn't replace the hints about air, a slip, a free boot or the tide" {
  set_time_limit(120s)
  var outing = over_one(:clay, :large, 42)
  var flooded = copy outing
  while not tide.covers_flat(flooded.crossing.tick) { flooded.advance(Tug {}) }
  expect flooded.shown() == (:flooded, 60)

  slip(edit outing)
  expect outing.shown() == (:slipped, 60)
  rest(edit outing, 100)
  while outing.crossing.hold.vent is none { outing.advance(rocking(outing.crossing, 0)) }
  expect outing.shown() == (:vented, 60)
  rock_free(edit outing)
  expect outing.shown() == (:free, none)
}

// The hint is for a steady pull until the boot has been stuck for just eight seconds.
fn expect_eight_seconds(edit crossing: Crossing) {
  for _ in 0..8 * 60 {
    expect hint(crossing) == :sand
    crossing.advance(Tug {})
  }

  expect hint(crossing) == :slow_sand
}

test "sand's advice changes after eight seconds, counted afresh after a slip and for each boot" {
  set_time_limit(120s)
  var crossing = stuck_in(:sand)
  expect_eight_seconds(edit crossing)

  while crossing.phase == :stuck {
    crossing.advance(pulling(100))
    expect hint(crossing) is :sliding | :slipped
  }

  while crossing.phase == :slipped { crossing.advance(Tug {}) }
  expect_eight_seconds(edit crossing)

  rock_free(edit crossing)
  while crossing.phase != :stuck { crossing.advance(Tug {}) }
  expect_eight_seconds(edit crossing)
}

test "those eight seconds change no other soil's hint, and a cockle's still replaces sand's" {
  set_time_limit(120s)
  (soil, x, expected) =
    each((Soil.ooze, 46, Hint.ooze), (:clay, 46, :clay), (:sand, 42, :small_cockle))
  var outing = over_one(soil, :small, x)
  pull(edit outing, 0, 9 * 60)
  expect outing.shown().0 == expected
}

test "a player who does as the advice says frees every boot within 18 seconds" {
  set_time_limit(180s)
  (seed, stride) = each((u16(1), F32(0.0)), (2, -1.0), (3, 1.0), (4, 0.5))
  var crossing = Crossing(seed), is_rocking = false
  while not crossing.is_over() {
    (shown, ticks) = (hint(crossing), crossing.ticks_in_phase())
    expect ticks <= 18 * 60
    if shown != :vented { is_rocking = shown.advice.contains("rock") }
    tug = if is_rocking { rocking(crossing, 56, side: 18) } else { pulling(56) }
    crossing.advance(walking(crossing, tug, stride))
  }

  expect crossing.phase == :across
}

test "near high tide the advice is to let the sea or air in, and air then breaks the suction" {
  set_time_limit(120s)
  var outing = on_flat(1), has_had_air = false
  rest(edit outing, 108 * 60)
  shown = outing.shown().0
  expect shown.title == "The tide is in"
  expect shown.advice == "Pull, and rock to let the sea or air under the sole."

  while outing.crossing.phase == :stuck {
    outing.advance(rocking(outing.crossing, 60, side: 18))
    if outing.shown().0 != :vented { continue }
    expect outing.crossing.hold.suction == 0
    has_had_air = true
  }

  expect has_had_air and outing.crossing.is_in_air() and outing.crossing.walked <= 111 * 60
}

// Each walk begins as the tide comes in, and goes on for as long as it covers the flat.
test "whatever gets under a sole at any stage of the tide is what the advice says to let in" {
  set_time_limit(180s)
  var seen = Set<Text>()
  for seed in u16(1)..=4 {
    var crossing = Crossing(seed, tick: tide.comes_in), advice = ""
    while tide.covers_flat(crossing.tick) and not crossing.is_over() {
      if hint(crossing) == :flooded { advice = hint(crossing).advice }
      was_sealed = crossing.phase == :stuck and crossing.hold.vent is none
      crossing.advance(walking(crossing, rocking(crossing, 56, side: 18), 0.0, aim_ticks: 0))

      is_air = crossing.hold.vent is not none
      if not was_sealed or not (is_air or crossing.is_in_air()) { continue }
      arrival = if is_air { "air" } else { "the sea" }
      expect (advice.cut_text("to let ").1 else "").contains(arrival)
      seen.add(arrival)
    }
  }

  expect seen.size == 2
}
