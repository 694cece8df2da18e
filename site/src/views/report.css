/* This carries the sea on below the picture. */
.report {
  position: relative;
  display: flex;
  gap: 6px 20px;
  align-items: center;
  justify-content: space-between;
  min-height: 52px;
  margin-top: -2%;
  padding: 0 18px 10px;
  background: var(--deep);
  color: #fff;
}

p { margin: 0; font-size: 1.05rem; }
strong { margin-right: 0.2em; color: #ffd873; font: 700 1.5rem / 1 var(--font-heading); }

.gauge { display: grid; flex: none; gap: 3px; justify-items: end; }
.gauge small { color: #ffffffd8; font-variant-numeric: tabular-nums; }
.gauge b { color: #fff; font-size: 1.1em; }

.pips { display: flex; gap: 3px; }
.pips span { width: 9px; height: 16px; border: 1.5px solid; border-radius: 5px; transition: background 0.15s; }
.pips .extra { color: #ffd873; }
.pips :not(.extra) + .extra { margin-left: 6px; }
.pips .lit { background: currentColor; }

@media (max-width: 639px) {
  .report { flex-direction: column; gap: 0; align-items: stretch; margin-top: -3.5%; padding: 0 12px 8px; }
  p { min-height: 2.8em; align-content: center; font-size: 0.95rem; line-height: 1.3; }
  strong { font-size: 1.25rem; }
  .gauge { display: flex; flex-wrap: wrap; align-items: center; justify-content: space-between; }
  .pips { gap: 2px; }
  .pips span { width: 7px; height: 14px; }
}

/* A contrast theme takes away any background that isn't one of its own colors. */
@media (forced-colors: active) {
  .pips .lit { background: CanvasText; }
}
