// The bests, as the browser keeps them between visits.
import storage
import ./hunt/bests { Bests }
import ./hunt/hunt { Hunt }

// A slot whose save has failed stops following other tabs, so the one that's read never saves.
live saved = storage.slot("bests", Bests())

// The end of a hunt says if its best couldn't be saved, where a notice would cover the picture.
live saver = storage.slot("bests", Bests(), shows_notice: false)

// The bests that this tab has yet to save.
var unsaved = Bests()

live known = @saved.value.joined(@unsaved)

// Whether the last hunt that ended set a new best.
pub var is_new_best = false

pub live is_unsaved = not @unsaved.is_empty()

pub fn best(flat: u16) -> Int? { @known.on(flat) }

// Call this once, as a hunt ends.
pub fn record(hunt: Hunt) {
  // A tab that has been frozen may have missed another's save.
  @saved.read_again()
  @is_new_best = @known.is_beaten_by(hunt)
  if @is_new_best { _ = @unsaved.record(hunt) }
  if @unsaved.is_empty() { return }

  @saver.set(@known)
  if not @saver.has_failed { @unsaved = Bests() }
}
