// The bests, as the browser keeps them between visits.
import storage
import ./hunt/bests { Bests }
import ./hunt/hunt { Hunt }

// The end of a hunt says if its best couldn't be saved, where a notice would cover the picture.
live saved = storage.slot("bests", Bests(), shows_notice: false)

// Whether the last hunt that ended set a new best.
pub var is_new_best = false

pub live is_unsaved = @saved.has_failed

pub fn best(flat: u16) -> Int? { @saved.value.on(flat) }

// Call this once, as a hunt ends.
pub fn record(hunt: Hunt) { @is_new_best = @saved.change(it => it.record(hunt)) }
