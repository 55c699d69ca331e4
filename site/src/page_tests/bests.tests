// Which catches count, and how the bests are saved and shared between tabs.
import json
import random
import test_tabs { BrowserTab, wait }
import ../hunt/bests { Bests }
import ./helpers/moves { bring_home, lose_boot, watch_to_the_end }
import ./helpers/tabs { best, ending, haul, hint, open_flat, restart_hunt, start_hunt }

with test_tabs

const best_of_five = `{"by_flat":[[1,5]]}`

fn open_with_saved(text: Str) -> BrowserTab {
  tab = open_flat()
  tab.store(:local, "bests", text)
  tab.reload()
  start_hunt(tab)
  tab
}

// In the first tab a catch can't be saved. Then there's room, and the second tab saves its own.
fn open_after_failed_save(ours: [Int], theirs: [Int]) -> (BrowserTab, BrowserTab) {
  (tab, other) = (open_flat(), open_flat())
  other.hide()
  tab.set_storage_full(true)
  start_hunt(tab)
  expect bring_home(tab, ours)[0].ends_with("A new best, but it couldn't be saved.")

  tab.set_storage_full(false)
  tab.hide()
  other.show()
  start_hunt(other)
  expect bring_home(other, theirs)[0].ends_with("A new best!")
  other.hide()
  tab.show()
  (tab, other)
}

// A plain account of the first flat's best, where 0 is none. `owed` is what couldn't be saved.
type Ledger { saved: Int = 0, owed: Int = 0 }

fn Ledger.best(self) -> Int { max(@saved, @owed) }

fn Ledger.end_hunt(edit self, is_full: Bool) {
  // It takes no room if another tab has saved as much already.
  if not is_full or @saved >= @owed { self = Ledger { saved: @best() } }
}

fn Ledger.expect_on(self, tab: BrowserTab) {
  stored = tab.stored(:local, "bests").map(text => json.decode<Bests>(text))
  expect (stored?.on(1) else 0) == @saved
  expect best(tab) == if @best() == 0 { "No best" } else { "Best: {@best()}" }
}

// Losing a boot is the quick way to end a hunt.
type Turn = lose_boot_when_full | lose_boot_with_room | save_elsewhere | erase

fn Ledger.take_turn(edit self, tab: BrowserTab, turn: Turn, worth: Int) {
  match turn {
    :lose_boot_when_full | :lose_boot_with_room => {
      tab.set_storage_full(turn == :lose_boot_when_full)
      restart_hunt(tab)
      lose_boot(tab)
      tab.set_storage_full(false)
      @end_hunt(turn == :lose_boot_when_full)
    }
    :save_elsewhere => {
      @saved = max(@saved, worth)
      tab.store(:local, "bests", best_of_five.replace("5", "{@saved}"))
    }
    :erase => {
      @saved = 0
      tab.store(:local, "bests", none)
    }
  }
}

test "a catch that's brought home is that flat's best after a reload, and in another tab" {
  set_time_limit(40m)
  (tab, other) = (open_flat(), open_flat())
  start_hunt(other)
  other.hide()
  start_hunt(tab)
  expect bring_home(tab, [0, 1, 2]) == ["Catch: 5. A new best!"] and best(tab) == "Best: 5"
  expect tab.stored(:local, "bests") == best_of_five

  // Watching the walker cheer takes nothing away.
  tab.click("Watch")
  wait(1s)
  expect ending(tab) == ["Catch: 5. A new best!"]
  other.show()
  expect best(other) == "Best: 5"
  other.close()

  tab.reload()
  start_hunt(tab)
  expect haul(tab)[..3] == ["Flat 1", "Bucket: 0", "Best: 5"]
  tab.click("New flat")
  expect haul(tab)[..3] == ["Flat 2", "Bucket: 0", "No best"]
}

test "only a higher catch is a new best" {
  set_time_limit(40m)
  (wanted, said, expected) = each(
    ([0, 1], "Catch: 4.", "Best: 5"),
    ([0, 1, 2], "Catch: 5.", "Best: 5"),
    ([0, 3], "Catch: 6. A new best!", "Best: 6"),
  )
  tab = open_with_saved(best_of_five)
  expect bring_home(tab, wanted) == [said] and best(tab) == expected
}

test "a catch doesn't count if Watch was on, even for less than a tick" {
  set_time_limit(40m)
  tab = open_with_saved(best_of_five)
  wait(1s)
  tab.click("Watch")
  tab.click("Watch")
  expect bring_home(tab, [0, 1, 3]) == ["Catch: 7. It didn't count, since Watch was on."]
  expect best(tab) == "Best: 5" and tab.stored(:local, "bests") == best_of_five
}

test "nor does one whose hunt began with Watch on, and the next hunt counts again" {
  set_time_limit(40m)
  tab = open_with_saved(best_of_five)
  tab.click("Watch")
  tab.click("New flat")
  tab.click("Watch")
  expect bring_home(tab, [0]) == ["Catch: 3. It didn't count, since Watch was on."]
  expect best(tab) == "No best"

  // A catch of 0 counts, but sets no best.
  tab.click("New flat")
  expect bring_home(tab, []) == ["Catch: 0."] and best(tab) == "No best"
  expect tab.stored(:local, "bests") == best_of_five
}

test "losing a boot ends a hunt with no catch, and the best as it was" {
  set_time_limit(12m)
  tab = open_with_saved(best_of_five)
  lose_boot(tab)
  expect hint(tab) == ["The mud has kept a boot"] and best(tab) == "Best: 5"
  expect ending(tab) == ["No catch. The bucket is lost too."]

  tab.click(each("New flat", "Cockles"))
  expect ending(tab) == []
}

test "a hunt starts with no best when what's saved is nonsense" {
  set_time_limit(12m)
  tab = open_with_saved(each("}\{ mud", `{"by_flat":[[1,21]]}`, `{"by_flat":[[1,0]]}`))
  expect haul(tab) == ["Flat 1", "Bucket: 0", "No best", "1:30 to tide"]
}

test "a best that another tab has only just saved isn't replaced by a lower one" {
  set_time_limit(40m)
  tab = open_flat()
  start_hunt(tab)
  theirs = `{"by_flat":[[1,9],[2,4]]}`
  tab.store(:local, "bests", theirs, is_heard: false)
  expect best(tab) == "No best"
  expect bring_home(tab, [0]) == ["Catch: 3."] and best(tab) == "Best: 9"
  expect tab.stored(:local, "bests") == theirs
}

test "hunts go on when a best can't be saved, and it doesn't go down while the page is open" {
  set_time_limit(40m)
  tab = open_flat()
  tab.set_storage_full(true)
  start_hunt(tab)
  expect bring_home(tab, [0]) == ["Catch: 3. A new best, but it couldn't be saved."]

  restart_hunt(tab)
  expect best(tab) == "Best: 3"
  expect bring_home(tab, [1]) == ["Catch: 1."] and best(tab) == "Best: 3"
}

test "a best that couldn't be saved is saved as any hunt ends with room, and not by a new flat" {
  set_time_limit(40m)
  (is_hunt_ended, expected) = each((true, "Best: 3"), (false, "No best"))
  tab = open_flat()
  tab.set_storage_full(true)
  start_hunt(tab)
  expect bring_home(tab, [0]) == ["Catch: 3. A new best, but it couldn't be saved."]

  tab.set_storage_full(false)
  if is_hunt_ended {
    restart_hunt(tab)
    tab.click("Watch")
    watch_to_the_end(tab, 2m)
    expect ending(tab)[0].ends_with("It didn't count, since Watch was on.")
  } else {
    tab.click("New flat")
  }

  tab.reload()
  start_hunt(tab)
  expect haul(tab)[0] == "Flat 1" and best(tab) == expected
}

test "after a failed save, a tab shows another tab's higher best, and saves one that beats it" {
  set_time_limit(80m)
  (tab, other) = open_after_failed_save([1], [0, 1, 2])
  expect best(tab) == "Best: 5"
  expect ending(tab) == ["Catch: 1. A new best, but it couldn't be saved."]
  restart_hunt(tab)
  expect bring_home(tab, [0]) == ["Catch: 3."]
  restart_hunt(tab)
  expect bring_home(tab, [0, 1, 3]) == ["Catch: 7. A new best!"]

  other.show()
  for either in [tab, other] {
    expect best(either) == "Best: 7"
    either.reload()
    start_hunt(either)
    expect best(either) == "Best: 7"
  }
}

test "after a failed save, that best outlasts another tab's lower one, and is saved with the next" {
  set_time_limit(80m)
  (tab, _) = open_after_failed_save([0], [1])
  expect best(tab) == "Best: 3" and tab.stored(:local, "bests") == `{"by_flat":[[1,1]]}`
  tab.click("New flat")
  expect bring_home(tab, [0]) == ["Catch: 3. A new best!"]

  tab.reload()
  start_hunt(tab)
  expect haul(tab)[..3] == ["Flat 1", "Bucket: 0", "Best: 3"]
  tab.click("New flat")
  expect haul(tab)[..3] == ["Flat 2", "Bucket: 0", "Best: 3"]
}

test "a tab shows the higher of what's saved and what it couldn't save, whatever comes between" {
  set_time_limit(80m)
  tab = open_flat()
  start_hunt(tab)
  var ledger = Ledger {}, rng = random.new(1)
  for (wanted, worth) in [(List<Int>(), 0), ([0], 3), ([0, 1], 4)] {
    if worth > 0 {
      ledger.take_turn(tab, :erase, 0)
      tab.set_storage_full(true)
      restart_hunt(tab)
      expect bring_home(tab, wanted) == ["Catch: {worth}. A new best, but it couldn't be saved."]
      tab.set_storage_full(false)
      ledger.owed = worth
    }

    // The other tab's catches are a little lower than this one's, the same or a little higher.
    var turns = List.filled(5, Turn.save_elsewhere) + [Turn.erase, :erase, :lose_boot_when_full]
    rng.shuffle(edit turns)
    for turn in turns + [Turn.erase, :lose_boot_with_room] {
      ledger.take_turn(tab, turn, max(worth - 2, 1) + rng.below(4))
      ledger.expect_on(tab)
    }
  }
}
