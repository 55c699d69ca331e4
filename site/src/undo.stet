// Keeps what Undo goes back to, and goes back to it.
part of world

// How things were as the latest boot started down.
data Checkpoint { crossing: Crossing, hunt: Hunt?, animation: Animation }

// Call this at the end of each tick. It takes a World's fields, since that World's claims about its
// checkpoint don't hold again until this has returned.
fn update_checkpoint(
  edit checkpoint: Checkpoint?,
  crossing: Crossing,
  hunt: Hunt?,
  animation: Animation,
  was_in_air: Bool,
) {
  if crossing.is_in_air() or crossing.is_over() {
    checkpoint = none
  } else if was_in_air and crossing.phase is :treading(_) {
    checkpoint = Checkpoint { crossing, hunt, animation }
  }
}

pub fn World.can_undo(self) -> Bool { @checkpoint is not none }

// Takes back the latest step, if there's one to take back.
pub fn World.undo(edit self) {
  claim never panics
  claim not @can_undo()
  claim if not old @can_undo() { identical(self, old self) }

  // The crossing is as it was, with the boot left hanging. So is every hole and mound.
  claim if old @checkpoint is some(then) {
    @crossing.phase is :hanging(_)
      and identical((@crossing.ground, @animation.lip), (then.crossing.ground, then.animation.lip))
      and identical((@crossing.held, @crossing.other), (then.crossing.held, then.crossing.other))
      and (@crossing.tick, @crossing.walked, @crossing.slips)
        == (then.crossing.tick, then.crossing.walked, then.crossing.slips)
  }

  claim @crossing.ground.count() == (old @crossing).ground.count()

  // The bucket stays as it is, and a hunt counts just if it did before.
  claim if old @hunt is some(was) {
    @hunt is some(now)
      and (now.cockles.size, now.bucket) == (was.cockles.size, was.bucket)
      and (now.was_watched, now.stage) == (was.was_watched, was.stage)
  }

  // A cockle that's in the mud gets back its depth and its seconds, and no other changes at all.
  claim if old @checkpoint is some(then)
      and then.hunt is some(earlier)
      and old @hunt is some(was)
      and @hunt is some(now) {
    every k, cockle in was.cockles {
      (y, drawn) = (earlier.cockles[k].y, earlier.cockles[k].drawn)
      identical(
        now.cockles[k],
        if cockle.whereabouts == :mud { Cockle { ..cockle, y, drawn } } else { cockle },
      )
    }
  }

  then = @checkpoint.take() else return
  @crossing = then.crossing
  @crossing.hang()
  @animation.rewind(then.animation)
  if edit @hunt is some(hunt) and then.hunt is some(earlier) { hunt.rewind(earlier) }
}
