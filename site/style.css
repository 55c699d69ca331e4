@import "stet/look";
@palette { color: #c8372b; gray: warm }

html, body { margin: 0; height: 100%; overflow: hidden; background: #86694a; }
canvas { position: fixed; inset: 0; width: 100%; height: 100%; touch-action: none; cursor: grab; }
canvas:active { cursor: grabbing; }

/* A drag can begin on a panel, as it can anywhere else. Only the buttons take the pointer. */
.panel {
  position: fixed;
  box-sizing: border-box;
  margin: 0;
  padding: 0.75rem 1rem;
  border-radius: 0.9rem;
  color: #33242a;
  background: rgb(255 250 240 / 0.86);
  box-shadow: 0 2px 12px rgb(40 25 20 / 0.18);
  font-size: 0.9rem;
  line-height: 1.35;
  pointer-events: none;
  user-select: none;
}
.panel button { pointer-events: auto; }
.panel h1, .panel h2 { margin: 0; font: 700 1.15rem/1.3 Georgia, serif; }
.panel p { margin: 0.2rem 0 0; }

.gauges { top: 1rem; left: 1rem; width: 19rem; }
.gauges [role="status"] { min-height: 5.2rem; }
.gauges .catch { margin-bottom: 0.9rem; font-weight: 700; }
.hint-sliding h2, .hint-slipped h2, .hint-boot_lost h2 { color: #c0182c; }
.hint-vented h2, .hint-free h2, .hint-across h2 { color: #0b7566; }

.gauge { display: grid; grid-template-columns: 3.6rem 1fr 1.7rem; gap: 0.4rem; align-items: center; text-align: start; }
.gauge .number { text-align: end; font-variant-numeric: tabular-nums; }
.track { position: relative; height: 0.7rem; border-radius: 0.35rem; background: rgb(51 36 42 / 0.14); }
.fill { height: 100%; border-radius: inherit; background: #8a2be2; }
.strain .fill { background: #f08a1e; }
.over .fill { background: #e01835; }
.grip, .need { position: absolute; bottom: 0; height: 1.6rem; padding-left: 0.2rem; border-left: 2px solid; font-size: 0.7rem; line-height: 1.1; white-space: nowrap; }
.hunting .strain { margin-bottom: 0.85rem; }

.journey { top: 1rem; right: 1rem; display: grid; gap: 0.4rem; width: 16rem; }
.journey progress { width: 100%; background: rgb(51 36 42 / 0.14); }
.journey button { background: rgb(51 36 42 / 0.1); }
.journey button[aria-pressed="true"] { color: white; background: #2c4a7c; }
.journey .row { gap: 0.4rem; }
.journey .row button { flex: auto; }
.tally, .haul { display: flex; justify-content: space-between; font-size: 0.8rem; font-variant-numeric: tabular-nums; }
.haul { column-gap: 0.5rem; }
.panel .haul { margin: 0; }
.haul .flooded { color: #c0182c; font-weight: 700; }

.invitation, .no-gpu { bottom: 1rem; left: 50%; width: max-content; max-width: calc(100% - 1rem); translate: -50%; padding-block: 0.5rem; text-align: center; }
.invitation .wide-only { white-space: nowrap; }

/* The panels leave room for a stuck walker, which page_tests/panels.tests measures. In a wide
   window that takes nearly all of the height, and 32vh to each side of the middle. */
@media (min-aspect-ratio: 3 / 2) {
  .invitation { left: auto; right: 1rem; width: min(16rem, 50vw - 32vh - 1rem); translate: none; }
}

/* A panel in the corner is too narrow for a hunt's four numbers to share a line. */
@media (min-width: 721px), (max-height: 480px) and (orientation: landscape) {
  .haul { display: grid; grid-template-columns: auto auto; }
  .haul > :nth-child(even) { text-align: end; }
}

/* A narrow one has more room in the sky than under the soles, so the invitation goes there. */
@media (max-width: 720px) {
  .gauges, .invitation { position: relative; inset: auto; width: auto; max-width: none; margin: 0.5rem 0.5rem 0; translate: none; }
  .journey { inset: auto 0.5rem 0.5rem; width: auto; }
  .journey h1, .journey svg { display: none; }
  .panel button { padding-inline: 0.5rem; }
}

/* A tall phone has to fit a hunt's extra line under the soles. */
@media (max-width: 720px) and (aspect-ratio < 1 / 2) {
  .hunting .journey { padding-block: 0.5rem; row-gap: 0.25rem; }
}

/* A short phone has only a strip above the face, and another under the soles. */
@media (max-width: 720px) and (min-aspect-ratio: 1 / 2) and ((orientation: portrait) or (min-height: 481px)) {
  .panel { padding: 0.25rem 0.6rem; border-radius: 0.6rem; font-size: 0.75rem; line-height: 1.25; }
  .panel h2 { font-size: 0.95rem; line-height: 1.2; }
  .panel button { padding-inline: clamp(0.25rem, 10vw - 1.75rem, 0.5rem); font-size: inherit; }
  .gauges, .invitation { margin: 0.25rem 0.25rem 0; }
  .gauges { display: grid; grid-template-columns: 1fr 1fr; column-gap: 0.75rem; }
  .gauges [role="status"] { grid-column: span 2; min-height: 4rem; }
  .gauge { grid-template-columns: auto 1fr 1.4rem; }
  .journey { inset: auto 0.25rem 0.25rem; grid-template-columns: 1fr auto; gap: 0 0.4rem; padding-inline: 0.4rem; align-items: center; }
  .hunting .strain { margin-bottom: 0; }
  .journey .row { grid-area: 1 / 2 / span 2; gap: 0.2rem; }
  .tally, .haul { flex-wrap: wrap; column-gap: 0.25rem; font-size: inherit; }
  .journey .haul { grid-column: span 2; }
}

/* A phone on its side has to leave the middle clear for the walker. */
@media (max-height: 480px) and (orientation: landscape) {
  .panel { position: fixed; margin: 0; padding: 0.4rem 0.6rem; font-size: 0.75rem; }
  .panel h1, .panel h2 { font-size: 0.95rem; }
  .panel button { padding-inline: 0.5rem; font-size: inherit; }
  .gauges, .journey, .invitation { width: 12.25rem; translate: none; }
  .gauges { inset: 0.5rem auto auto 0.5rem; }
  .gauges [role="status"] { min-height: 5.4rem; }
  .journey { inset: 0.5rem 0.5rem auto auto; }
  .journey .row { gap: 0.2rem; }
  .journey .row button { flex-basis: 40%; padding-inline: 0.25rem; }
  .journey svg { display: none; }
  .tally, .haul { font-size: 0.7rem; }
  .invitation { inset: auto 0.5rem 0.5rem auto; }
}

/* The next cockles lie under the bottom right corner, so in a hunt the invitation takes the left. */
@media (min-width: 721px) and (min-aspect-ratio: 3 / 2) {
  .hunting .invitation { left: 1rem; right: auto; }
}

@media (max-height: 480px) and (orientation: landscape) {
  .hunting .invitation { left: 0.5rem; right: auto; }
}
