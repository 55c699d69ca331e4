// The bests, as the browser keeps them between visits.
import storage
import ./hunt/bests { Bests }
import ./hunt/hunt { Hunt }
import ./readout { Ending }

// These are two slots on one key. A slot whose save has failed stops following other tabs, so the
// one that's read never writes.
live reader = storage.slot("bests", Bests())

// The end of a hunt says if its best couldn't be saved, where a notice would cover the picture.
live writer = storage.slot("bests", Bests(), shows_notice: false)

// The bests that this tab has set, and has yet to save.
var pending = Bests()

// The bests that the page shows, and that a catch has to beat.
live shown = @reader.value.joined(@pending)

pub fn best(flat: u16) -> Int? { @shown.on(flat) }

// Call this once, as a hunt ends. Only `Bests.record` decides whether it has set a new best.
pub fn record(hunt: Hunt) -> Ending {
  // A tab that has been frozen may have missed another's save.
  @reader.read_again()
  var bests = copy @shown
  is_new_best = bests.record(hunt)
  if is_new_best { @pending = @pending.joined(bests.only(hunt.flat)) }
  save_pending()

  if not is_new_best { return Ending.without_best(hunt) }
  if @pending.is_empty() { :new_best(hunt.worth()) } else { :unsaved_best(hunt.worth()) }
}

fn save_pending() {
  if @pending.is_empty() { return }
  @writer.set(@shown)
  if not @writer.has_failed { @pending = Bests() }
}
