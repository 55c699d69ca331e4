// Tests of keeping the bests, with no picture and no hunting. app.tests has some on the whole page.
import json
import page { FakeStorage, StorageArea }
import ui_model
import ./hunt/hunt { brought_home }

// A FakeStorage can't be filled while it's in use, so this one is full while it has this key.
const ballast = "ballast"

type Fillable {}

Fillable is Storage {
  forward get, keys, get_file, set_file, files

  fn set(self, area: StorageArea, key: Str, value: Str?) -> Bool {
    (value is none or has_room()) and Storage.set(area, key, value)
  }

  fn set_if_unchanged(self, area: StorageArea, key: Str, was: Str?, value: Str) -> Bool {
    has_room() and Storage.set_if_unchanged(area, key, was, value)
  }
}

fn has_room() -> Bool { Storage.get(:local, ballast) is none }

// There are few flats and catches, so that turns often meet and tie.
type Flat = Int where 0 <= it <= 2
type Worth = Int where 0 <= it <= 6

// A hunt ends in this tab, or another tab saves its catch, or someone erases the site's storage.
type Turn = hunt(flat: Flat, worth: Worth, is_full: Bool) | other_tab(Flat, Worth) | erase

// Each flat's best, or 0 if it has none.
type Table = List<Int>

fn stored() -> Table {
  bests =
    json.try_decode<Bests>(Storage.get(:local, "bests") else "\{}") else panic("it's nonsense")
  List.filled_by(3, flat => bests.on(u16(flat)) else 0)
}

fn store(kept: Table) {
  var bests = Bests()
  for flat, worth in kept { _ = bests.record(brought_home(u16(flat), worth)) }
  expect Storage.set(:local, "bests", json.encode(bests))
}

fn higher(a: Table, b: Table) -> Table { List.filled_by(3, flat => max(a[flat], b[flat])) }

test "a tab shows the higher of what's saved and what it couldn't save, and saves both given room" (
  turns: List<Turn>,
) with Storage = FakeStorage(), Storage = Fillable {} {
  ui_model.run(() => {
    var kept: Table = [0, 0, 0], owed: Table = [0, 0, 0]
    for turn in turns {
      match turn {
        :hunt(flat, worth, is_full) => {
          if is_full { expect Storage.set(:local, ballast, "") }
          record(brought_home(u16(flat), worth))
          expect Storage.set(:local, ballast, none)
          expect @is_new_best == (worth > max(kept[flat], owed[flat]))
          if @is_new_best {
            expect @is_unsaved == is_full
            owed[flat] = worth
          }

          // It takes no room if another tab has saved as much already.
          both = higher(kept, owed)
          if not is_full or both == kept { (kept, owed) = (both, [0, 0, 0]) }
        }
        :other_tab(flat, worth) => {
          kept[flat] = max(kept[flat], worth)
          store(kept)
        }
        :erase => {
          kept = [0, 0, 0]
          expect Storage.set(:local, "bests", none)
        }
      }

      expect stored() == kept
      expect List.filled_by(3, flat => best(u16(flat)) else 0) == higher(kept, owed)
    }
  })
}
