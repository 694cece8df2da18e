.tide-table { width: min(620px, 100vw - 16px); max-width: none; padding: clamp(12px, 3vw, 24px); }
.days { display: grid; grid-template-columns: repeat(7, minmax(0, 1fr)); gap: 4px; }
.days small { color: var(--muted-foreground); text-align: center; }

.day {
  position: relative;
  display: block;
  width: 100%;
  height: 74px;
  overflow: hidden;
  border-radius: 8px;
  background: light-dark(#f7f0e1, #222a36);
}

.day:hover { filter: brightness(0.95); }
.day[aria-current] { outline: 2px solid var(--primary); }
.day > * { position: absolute; }
.day b { top: 4px; left: 10%; }
.day > svg { top: 7px; right: 8%; width: min(17px, 32%); }
.day circle { fill: #1c3049; }
.day path { fill: #fff4cf; }
.gale-mark { display: inline-flex; font-size: 1.2rem; }
.day .gale-mark { inset: 28px 0 auto; justify-content: center; }
.water { inset: auto 0 0; background: light-dark(#b5dcec, #27506f); }
.medals { inset: auto 0 4px; display: flex; justify-content: center; font-size: min(0.95rem, 2.8vw); }

footer { display: flex; flex-wrap: wrap; gap: 4px 16px; align-items: center; justify-content: start; }
footer > span { display: flex; gap: 6px; align-items: center; font-size: 0.9rem; }
footer button { margin-left: auto; }

/* In a contrast theme the water is a strong color, so whatever stands in it has a plain backing. */
@media (forced-colors: active) {
  .day[aria-current] { forced-color-adjust: auto; background: ButtonFace; color: ButtonText; }
  .water { background: Highlight; }
  .day b, .day :global(:is(.medal, .gale-mark > svg)) { border-radius: 3px; background: ButtonFace; }
  .day b { margin-left: -2px; padding: 0 2px; }
  .day > svg { border-radius: 50%; background: ButtonFace; }
  .day circle { stroke: ButtonText; }
}
