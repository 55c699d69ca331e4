# Reviews

## 2027-01-09, at 634ed9b
Two bugs, both of which need an unusual start. I saw each on the built page, in Chromium.

### Bugs
**1. After one failed save, a tab misses another tab's best, calls a lower catch a new best, and saves no more.**
- Input: fill the site's local storage, and in tab A bring home 1 on flat 1. It rightly says that this couldn't be saved. Free the storage. In tab B, bring home 5 on flat 1, which is saved. Go back to A, and hunt flat 1 twice more, bringing home 3 and then 7.
- Right answer: A shows "Best: 5", says just "Catch: 3.", and saves the 7. README.md says that the browser keeps each flat's best and that only a higher catch replaces it, and there's room to save.
- What it did: A showed "Best: 1", and then said "Catch: 3. A new best, but it couldn't be saved." It said the same of the 7, and after a reload the best was 5. In a page test, a first catch on flat 2 wasn't saved either. With no save from a second tab, A does save again once there's room.

**2. Releasing the left button doesn't let go of the leg while another mouse button is down.**
- Input: with a boot stuck in clay, drag up to a pull of 90. After a third of a second, press the right or the middle button, and release the left. Wait a second.
- Right answer: the pull ends and there's no slip, as when the left button is released alone. README.md says that letting go stops the heel at once. It excepts only a release that the page isn't told of, and here the page gets a `mouseup`.
- What it did: the pull stayed at 90, and then "Your foot came out!" and "Slips: 1 of 3". In a hunt, a slip spills half of the bucket. The leg was let go only when the other button was.

### For the owner to decide
- **Undo gives back the seconds spent on a cockle,** as README.md's question says. On flat 1, I drew up the first large one, and Undo put "1:15 to tide" back to "1:22". The cockle stayed up, drawn partly over the boot, and was gathered for 3. A best can be won that way.
- **One unreadable best hides them all.** With `{"by_flat":[[1,9],[2,21]]}` saved, flat 1 had "No best". A catch of 3 was "A new best!" and replaced the lot, with no warning. The old text is kept under `bests.unread`, which the page never reads. It takes damaged storage, since the page never saves a 21.
- **A release that the page isn't told of can cost a slip.** Moving the mouse with no button down went on pulling, and took the foot out. Those moves do say that no button is down.
- **A second finger can't press Watch, New flat or Cockles** while the first holds the leg, though it can press Undo.
- **On a narrow screen, the first cockle to glow can be out of sight.** At 320 by 568 on flat 1, the large one is off the screen as the boot comes free, and in view a second later. A player who lets go at once steps blind.
- **A very gentle pull can raise the pressure under the sole,** where SPEC.md says that pulling lowers it. On flat 10, at a pull of 30 and a suction of 5, a cell of the hollow was at -260, against -280 with no pull. I saw it up to a suction of 9. I don't expect a player to notice.

### What else I tried, and found sound
- The rules, from a scratch program. All 65,536 flats lay their cockles. The watched walker crosses flats 1 to 100, plain and hunting, with no slip. In 180 hunts by random strides on 60 flats, every cockle that was reached could be drawn up, and rocking freed every boot within 15 seconds.
- 80 crossings with random handling, and 45 with two minutes of idling, leaning or rocking at every third boot. None panicked or overfilled a cell, and every boot that was let go landed.
- The proved rules, as compiled for the browser, in 12 random hunts with 90 Undos: the totals, the vent against a plain search for air, slips, cockles, and what Undo puts back.
- Undo by the mouse, by a finger and by a repeating Backspace, with an arrow held through it, and the arrows after its button is disabled. Random clicks and reloads. Pictures of a hunt at five sizes, with dark mode on.

I had only Chromium and a software GPU, and no real phone.

## 2027-01-09, a second look, at d7af583
One more bug, which most players who meet the tide will see. I looked where the review above didn't: play at high tide, whether the hints are true, short strides, other screens, and long or interrupted sessions. The code hasn't changed since its two bugs, and I didn't try them again.

### Bug
**3. At high tide the page says "No air can get down now", and then air gets down and breaks the suction.**
- Input: press Cockles on flat 1, and wait until the clock says 1:48, when the sea is near its highest. Drag up to a pull of 60, and rock fully at 0.3 seconds a side.
- Right answer: the hint stays "The tide is in", and the suction lasts until the boot is free. README.md says that under the tide "the cracks fill with water instead of air", and that "at high tide the suction stays until the boot is free".
- What it did: after 1.2 seconds the hint was "Air is in!". It went back and forth between that and "No air can get down now" five times in a quarter of a second, and then the boot was free. In another run, with the second boot in clay, the suction fell from over 40 to 0 at each "Air is in!", and the picture showed a pale crack with puffs of air in it. The watched walker does the same.
- How often: I saw that on the built page, in Chromium. In a scratch program on flats 1 to 30, air got to 179 of the 188 boots that I began to rock under that hint, at every stage of the tide.

### For the owner to decide
- **"Stuck in sand" can mean half a minute of pulling,** though it says "Water seeps in quickly here". On a plain flat 1, by middle strides, a steady pull of 56 freed the first boot in 6 seconds, and the eighth in 26, under the same hint. Of 123 such boots on 40 flats, 42 took over 15 seconds, and the slowest 32. A hunt has only 90.
- **Nothing says that a hunt won't count until it's over.** With Watch on, I pressed New flat and took the leg at once, at 0:00. The page then looked like any other hunt, and ended "Catch: 2. It didn't count, since Watch was on."
- **Short strides can heap up the mud until a cockle that's reached can't be drawn up.** Hunt flat 36, rocking at 60 and 0.3 seconds a side, with the shortest stride each time. After nine strides the hint is "A small cockle!", but pulls of 48, 50, 56 and 70 each free the boot in under a second, without it. It's rare, at 1 of about 1,400 small cockles that I reached that way.
- **Some aids to sight spoil the panels.** With forced colors, the gauges' bars are white on white, though their numbers show. At 320 by 256, which is a 1280 by 1024 window at 400%, the two panels overlap.

### What else I tried, and found sound
- From a scratch program, 360 crossings by the shortest strides on 90 flats. Every boot came free and landed, and I found no cell overfilled. The soles, face and cockles kept within the height that the panels leave, even on the heaps.
- The watched walker, taking over around the tide and after up to two slips, crossed all of 120 flats with no slip of its own.
- Twelve minutes of watched hunts on the page, with no error, no best, and a heap that stayed at about 5 MB. The clock keeps time at 30 to 240 frames a second.
- Crashing the GPU's process during a drag, storage that the browser forbids, and coming back by the Back button after the bests had changed.
- 21 more window sizes, where no two panels overlap or leave the screen, and windows as odd as 1 by 1 and 4000 by 20.

I too had only Chromium and a software GPU, and I stepped most of its frames by hand.
