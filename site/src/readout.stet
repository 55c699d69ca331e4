// What the page says about a crossing, in words and numbers.
import ./flat/cell { Cell }
import ./flat/terrain
import ./flat/tide
import ./walk/crossing { Crossing }
import ./walk/grip { Force }
import ./walk/leg { Tug }
import ./walk/press

pub table Hint | title: Str                 | advice: Str {
  sand         | "Stuck in sand"            | "Drag up and hold. Water seeps in quickly here."
  ooze         | "Stuck in ooze"            | "Pull, and rock briskly from side to side. The crack keeps slumping shut."
  clay         | "Stuck in clay"            | "Hardly any water gets through. Pull, and rock from side to side to let air in."
  flooded      | "The tide is in"           | "No air can get down now. Pull, and rock to let the sea under the sole."
  vented       | "Air is in!"               | "The suction has gone. Pull now."
  sliding      | "Your heel is slipping!"   | "Ease off, to below the grip."
  slipped      | "Your foot came out!"      | "Let go to put it back. A wet sock has less grip."
  free         | "Free!"                    | "Lean to choose a spot, and let go to step. Sand is the easiest."
  across       | "Across, with both boots!" | "Behind you, the holes are slowly closing."
  boot_lost    | "The mud has kept a boot"  | "That was one slip too many. Try a new flat."
}

// `progress` is in hundredths of the way across.
pub data Readout {
  hint: Hint,
  pull: Force,
  grip: Force,
  suction: Force,
  progress: Int,
  seconds: Int,
  slips: Int,
}

pub fn Readout.of(crossing: Crossing, tug: Tug) -> Readout {
  middle = (crossing.held.pose.at.x + crossing.other.pose.at.x) / 2.0
  share = (middle - 55.0) / (terrain.far_bank - 30.0)
  Readout {
    hint: hint(crossing),
    pull: if crossing.phase == :stuck { crossing.held.pull(tug) } else { 0 },
    grip: crossing.held.foot.grip,
    suction: crossing.hold.suction,
    progress: if crossing.phase == :across { 100 } else { (share * 100.0).to_int_clamped(0, 99) },
    seconds: crossing.walked / 60,
    slips: crossing.slips,
  }
}

pub fn Readout.clock(self) -> Text { "{@seconds / 60}:{(@seconds % 60).zero_pad(2)}" }

fn hint(crossing: Crossing) -> Hint {
  pose = crossing.held.pose
  match crossing.phase {
    :stuck if crossing.held.foot.slide > 0 => :sliding
    :stuck if crossing.hold.vent is not none => :vented
    :stuck if tide.covers_flat(crossing.tick) => :flooded
    :stuck => main_soil(press.soil_near(crossing.ground, pose.at.x, crossing.held.bed + 0.5))
    :slipped => :slipped
    :swinging(_) | :treading(_) => :free
    :across => :across
    :boot_lost => :boot_lost
  }
}

fn main_soil(soil: Cell) -> Hint {
  if soil.sand > soil.ooze + soil.clay {
    :sand
  } else if soil.ooze > soil.clay {
    :ooze
  } else {
    :clay
  }
}
