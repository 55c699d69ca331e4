// What the page says about a crossing, in words and numbers.
import ./flat/terrain
import ./flat/tide
import ./hunt/cockle { Cockle }
import ./hunt/hunt { Hunt }
import ./timing { ticks_per_second }
import ./walk/crossing { Crossing }
import ./walk/grip { Force }
import ./walk/leg { Tug }
import ./walk/press

pub table Hint | title: Str                 | advice: Str {
  sand         | "Stuck in sand"            | "Drag up and hold. Water seeps in quickly here."
  slow_sand    | "Stuck in sand"            | "Still stuck? Drag up, and rock from side to side to let air in."
  ooze         | "Stuck in ooze"            | "Pull, and rock briskly from side to side. The crack keeps slumping shut."
  clay         | "Stuck in clay"            | "Hardly any water gets through. Pull, and rock from side to side to let air in."
  small_cockle | "A small cockle!"          | "Hold the suction at 40 or more to draw it up. Or rock now, and leave it."
  large_cockle | "A large cockle!"          | "Draw it up at suction 60, by short pulls over the grip. Or rock, and leave it."
  flooded      | "The tide is in"           | "Pull, and rock to let the sea or air under the sole."
  vented       | "Air is in!"               | "The suction has gone. Pull now."
  sliding      | "Your heel is slipping!"   | "Ease off, to below the grip."
  slipped      | "Your foot came out!"      | "Let go to put it back. A wet sock has less grip."
  free         | "Free!"                    | "Lean to choose a spot, and let go to step. Sand is the easiest."
  across       | "Across, with both boots!" | "Behind you, the holes are slowly closing."
  boot_lost    | "The mud has kept a boot"  | "That was one slip too many. Try a new flat."
}

// A steady pull frees some boots from sand within this many ticks, but others take half a minute.
const patience = 8 * ticks_per_second

// The way across is measured at the x that's midway between the boots. That begins just short of
// the first line, and is near the second once both boots are ashore.
const start_line: F32 = 55.0
const finish_line = terrain.far_bank + 25.0

// `need` is the suction that the held boot's cockle needs, until it's up. `seconds_to_tide` is 0
// while the tide is in.
pub data HuntReadout { flat: u16, worth: Int, need: Force?, seconds_to_tide: Int }

// What became of a hunt's catch.
pub type Ending =
  | boot_lost
  | watched(worth: Int)
  | no_best(worth: Int)
  | new_best(worth: Int)
  | unsaved_best(worth: Int)

// `progress` is in hundredths of the way across.
pub data Readout {
  hint: Hint,
  pull: Force,
  grip: Force,
  suction: Force,
  progress: Int,
  seconds: Int,
  slips: Int,
  hunt: HuntReadout?,
}

pub fn Readout.of(crossing: Crossing, tug: Tug, hunt: Hunt? = none) -> Readout {
  middle = (crossing.held.pose.at.x + crossing.other.pose.at.x) / 2.0
  share = (middle - start_line) / (finish_line - start_line)
  Readout {
    hint: hint(crossing, wanted: hunt?.wanted(crossing)),
    pull: if crossing.phase == :stuck { crossing.held.pull(tug) } else { 0 },
    grip: crossing.held.foot.grip,
    suction: crossing.hold.suction,
    progress: if crossing.phase == :across { 100 } else { (share * 100.0).to_int_clamped(0, 99) },
    seconds: crossing.walked / ticks_per_second,
    slips: crossing.slips,
    hunt: hunt.map(it => HuntReadout.of(it, crossing)),
  }
}

fn HuntReadout.of(hunt: Hunt, crossing: Crossing) -> HuntReadout {
  HuntReadout {
    flat: hunt.flat,
    worth: hunt.worth(),
    need: hunt.wanted(crossing).map(cockle => cockle.kind.need),
    seconds_to_tide: tide.ticks_until_in(crossing.tick).ceil_div(ticks_per_second),
  }
}

pub fn Readout.clock(self) -> Text { in_minutes(@seconds) }

pub fn HuntReadout.tide(self) -> Text {
  if @seconds_to_tide == 0 { "Tide is in" } else { "{in_minutes(@seconds_to_tide)} to tide" }
}

pub fn Ending.without_best(hunt: Hunt) -> Ending {
  if hunt.stage == :boot_lost { return :boot_lost }
  if hunt.was_watched { :watched(hunt.worth()) } else { :no_best(hunt.worth()) }
}

pub fn Ending.words(self) -> Text {
  match self {
    :boot_lost => "No catch. The bucket is lost too."
    :watched(worth) => "Catch: {worth}. It didn't count, since Watch was on."
    :no_best(worth) => "Catch: {worth}."
    :new_best(worth) => "Catch: {worth}. A new best!"
    :unsaved_best(worth) => "Catch: {worth}. A new best, but it couldn't be saved."
  }
}

fn in_minutes(seconds: Int) -> Text { "{seconds / 60}:{(seconds % 60).zero_pad(2)}" }

fn hint(crossing: Crossing, wanted: Cockle? = none) -> Hint {
  match crossing.phase {
    :stuck if crossing.held.foot.slide > 0 => :sliding
    :stuck if crossing.hold.vent is not none => :vented
    :stuck if tide.covers_flat(crossing.tick) => :flooded
    :stuck if wanted is some(cockle) => if cockle.kind == :small {
      :small_cockle
    } else {
      :large_cockle
    }
    :stuck => soil_hint(crossing)
    :slipped => :slipped
    :swinging(_) | :treading(_) | :hanging(_) => :free
    :across => :across
    :boot_lost => :boot_lost
  }
}

fn soil_hint(crossing: Crossing) -> Hint {
  soil = press.soil_near(crossing.ground, crossing.held.pose.at.x, crossing.held.bed + 0.5)
  if soil.sand > soil.ooze + soil.clay {
    if crossing.ticks_in_phase() < patience { :sand } else { :slow_sand }
  } else if soil.ooze > soil.clay {
    :ooze
  } else {
    :clay
  }
}
