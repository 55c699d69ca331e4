# Reviews

## 2027-01-09, at 634ed9b
Two bugs, both of which need an unusual start. I saw each on the built page, in Chromium.

### Bugs
**1. After one failed save, a tab misses another tab's best, calls a lower catch a new best, and saves no more.**
- Input: fill the site's local storage, and in tab A bring home 1 on flat 1. It rightly says that this couldn't be saved. Free the storage. In tab B, bring home 5 on flat 1, which is saved. Go back to A, and hunt flat 1 twice more, bringing home 3 and then 7.
- Right answer: A shows "Best: 5", says just "Catch: 3.", and saves the 7. README.md says that the browser keeps each flat's best and that only a higher catch replaces it, and there's room to save.
- What it did: A showed "Best: 1", and then said "Catch: 3. A new best, but it couldn't be saved." It said the same of the 7, and after a reload the best was 5. In a page test, a first catch on flat 2 wasn't saved either. With no save from a second tab, A does save again once there's room.

**2. Releasing the left button doesn't let go of the leg while another mouse button is down.**
- Input: with a boot stuck in clay, drag up to a pull of 90. After a third of a second, press the right or the middle button, and release the left. Wait a second.
- Right answer: the pull ends and there's no slip, as when the left button is released alone. README.md says that letting go stops the heel at once. It excepts only a release that the page isn't told of, and here the page gets a `mouseup`.
- What it did: the pull stayed at 90, and then "Your foot came out!" and "Slips: 1 of 3". In a hunt, a slip spills half of the bucket. The leg was let go only when the other button was.

### For the owner to decide
- **Undo gives back the seconds spent on a cockle,** as README.md's question says. On flat 1, I drew up the first large one, and Undo put "1:15 to tide" back to "1:22". The cockle stayed up, drawn partly over the boot, and was gathered for 3. A best can be won that way.
- **One unreadable best hides them all.** With `{"by_flat":[[1,9],[2,21]]}` saved, flat 1 had "No best". A catch of 3 was "A new best!" and replaced the lot, with no warning. The old text is kept under `bests.unread`, which the page never reads. It takes damaged storage, since the page never saves a 21.
- **A release that the page isn't told of can cost a slip.** Moving the mouse with no button down went on pulling, and took the foot out. Those moves do say that no button is down.
- **A second finger can't press Watch, New flat or Cockles** while the first holds the leg, though it can press Undo.
- **On a narrow screen, the first cockle to glow can be out of sight.** At 320 by 568 on flat 1, the large one is off the screen as the boot comes free, and in view a second later. A player who lets go at once steps blind.
- **A very gentle pull can raise the pressure under the sole,** where SPEC.md says that pulling lowers it. On flat 10, at a pull of 30 and a suction of 5, a cell of the hollow was at -260, against -280 with no pull. I saw it up to a suction of 9. I don't expect a player to notice.

### What else I tried, and found sound
- The rules, from a scratch program. All 65,536 flats lay their cockles. The watched walker crosses flats 1 to 100, plain and hunting, with no slip. In 180 hunts by random strides on 60 flats, every cockle that was reached could be drawn up, and rocking freed every boot within 15 seconds.
- 80 crossings with random handling, and 45 with two minutes of idling, leaning or rocking at every third boot. None panicked or overfilled a cell, and every boot that was let go landed.
- The proved rules, as compiled for the browser, in 12 random hunts with 90 Undos: the totals, the vent against a plain search for air, slips, cockles, and what Undo puts back.
- Undo by the mouse, by a finger and by a repeating Backspace, with an arrow held through it, and the arrows after its button is disabled. Random clicks and reloads. Pictures of a hunt at five sizes, with dark mode on.

I had only Chromium and a software GPU, and no real phone.
