@import "stet/look";

@palette { color: #ff8a2a; gray: cool }

:root {
  /* layout.stet has the same share, as cliff_share. */
  --cliff-share: 0.34;
  --cliff: calc(var(--cliff-share) * 100%);
  /* This is a length, for where a percentage wouldn't be of the window. */
  --floor-height: calc((1 - var(--cliff-share)) * 100dvh);
  --foot: max(0.9rem, env(safe-area-inset-bottom));
  /* The width that's left between the gauge and the knob. */
  --between: calc(100vw - 4.6rem);
  --button: 2.5rem;
  --glass: rgb(9 12 22 / 0.82);
  --edge: rgb(170 195 255 / 0.2);
  --ink: #e9edf8;
  --dim: #b4bfd8;
}

/* No pinch zooms the page, since one on the picture couldn't zoom it back. A finger may still scroll
   the question in a short window. */
*, ::backdrop { touch-action: pan-x pan-y; }

html, body { height: 100%; overflow: hidden; background: #0b0e18; }
main { color: var(--ink); user-select: none; }
canvas { position: fixed; inset: 0; width: 100%; height: 100%; touch-action: none; cursor: crosshair; }
canvas.on-cliff { cursor: grab; }

header {
  position: fixed;
  inset: 0 0 auto;
  display: flex;
  justify-content: space-between;
  gap: 0.3rem 2rem;
  padding: 0.7rem 1.2rem 1.6rem;
  background: linear-gradient(rgb(5 7 14 / 0.85), rgb(5 7 14 / 0.55) 60%, transparent);
  text-shadow: 0 1px 3px black;
  pointer-events: none;
}

h1 { margin: 0; font: italic 500 1.5rem/1.15 Georgia, serif; color: #ffe3b8; }
.hint { margin: 0; font-size: 0.85rem; color: var(--dim); }

.readings { display: flex; gap: 1.3rem; margin: 0; white-space: nowrap; }
.readings div { display: flex; flex-direction: column-reverse; justify-content: flex-end; text-align: right; }
.readings dd { margin: 0; font-size: 1.2rem; line-height: 1.3; font-variant-numeric: tabular-nums; }
.readings dt { margin: 0; font-size: 0.72rem; font-weight: 400; color: var(--dim); }
.gold { color: #ffcb45; }
.quiet { color: #a3bdf0; }
.crimson { color: #ff6074; }

.toolbar, .past { position: fixed; left: 50%; translate: -50%; }
.toolbar { bottom: var(--foot); }

/* Only the bar takes the pointer, and not the name of the mark above it. */
.past {
  bottom: calc(var(--foot) + var(--button) + 1rem);
  display: grid;
  justify-items: center;
  gap: 0.3rem;
  width: max-content;
  max-width: var(--between);
  pointer-events: none;
}

.past .bar { pointer-events: auto; }
.mark-name { margin: 0; border-radius: 1rem; background: var(--glass); font-size: 0.85rem; text-align: center; text-wrap: balance; }
.mark-name:not(:empty) { padding: 0.25rem 0.7rem; }

.bar {
  display: flex;
  gap: 0.15rem;
  padding: 0.3rem;
  border: 1px solid var(--edge);
  border-radius: 2rem;
  background: var(--glass);
}

.bar button {
  min-height: var(--button);
  padding: 0 min(0.8rem, 2.4vw);
  border: 0;
  border-radius: 2rem;
  background: none;
  box-shadow: none;
  color: var(--ink);
  white-space: nowrap;
}

.bar button:enabled:hover { background: var(--edge); }
.bar button:enabled[aria-pressed="true"] { background: var(--lit, var(--dim)); color: #10131d; }
.heat { --lit: #ffa033; }
.rain { --lit: #7cc8ff; }

/* A word goes under its switch or its icon, so that the toolbar fits a phone and hides little floor. */
.toolbar :is(.heat, .rain, .showers) { flex-direction: column; gap: 0.1rem; font-size: 0.72rem; line-height: 1; }

.showers {
  display: flex;
  align-items: center;
  justify-content: center;
  margin: 0;
  padding: 0 min(0.6rem, 1.6vw);
  color: var(--ink);
  cursor: pointer;
}

.showers input { margin: 0; }
.showers input:checked { background-color: #45b0ff; }

/* These lie wholly on the floor, since a scar first rises at the cliff's foot. The notice is below them. */
.ways-out { position: fixed; top: calc(var(--cliff) + 0.4rem); left: 50%; translate: -50%; display: flex; gap: 0.4rem; }
.ways-out button { min-height: var(--button); padding-block: 0; border-radius: 2rem; white-space: nowrap; }

/* The track overhangs the floor by half its knob, so that the knob's middle is on the dashes, until
   it's lifted to stay in the window. --place is how far down the floor they are, in thousandths.
   Only the knob takes the pointer. */
input.cut {
  --knob: 1.75rem;
  --lift: max(0px, var(--knob) / 2 - (1 - var(--place) / 1000) * var(--floor-height));
  position: fixed;
  z-index: 1;
  top: calc(var(--cliff) - var(--knob) / 2);
  right: 0.4rem;
  width: var(--knob);
  height: calc(100% - var(--cliff) + var(--knob) / 2);
  margin: 0;
  padding: 0;
  writing-mode: vertical-lr;
  appearance: none;
  background: none;
  cursor: ns-resize;
  pointer-events: none;
}

.cut::-webkit-slider-runnable-track {
  width: var(--knob);
  height: auto;
  margin-bottom: calc(var(--knob) / -2);
  background: none;
  box-shadow: none;
}

.cut::-moz-range-track { background: none; }

.cut::-webkit-slider-thumb {
  appearance: none;
  width: var(--knob);
  height: var(--knob);
  margin: 0;
  translate: 0 calc(-1 * var(--lift));
  border: 2px solid var(--dim);
  border-radius: 50%;
  background: radial-gradient(var(--ink) 22%, var(--glass) 28%);
  box-shadow: none;
  pointer-events: auto;
}

.cut::-moz-range-thumb {
  box-sizing: border-box;
  width: var(--knob);
  height: var(--knob);
  border: 2px solid var(--dim);
  border-radius: 50%;
  background: radial-gradient(var(--ink) 22%, var(--glass) 28%);
  box-shadow: none;
  pointer-events: auto;
}

/* The marks have a lane for heat and one for rain, so that neither hides the other. The chart is to
   their right. --deepest, --first, --last and --shown are the numbers of layers. */
.gauge {
  --lane: 5px;
  position: fixed;
  inset: 5.4rem auto calc(var(--foot) + var(--button) + 1.5rem) 0.2rem;
  width: 1.9rem;
  cursor: ns-resize;
  touch-action: none;
}

@media (min-width: 700px) {
  .gauge { --lane: 6px; width: 2.6rem; }
}

/* The rim overhangs both ends, so that it's easy to press the first layer or the newest. */
.gauge::before {
  content: "";
  position: absolute;
  inset: -0.5rem 0;
  border: 1px solid var(--edge);
  border-radius: 0.5rem;
  background: rgb(9 12 22 / 0.92);
}

.gauge > * { position: absolute; pointer-events: none; }
.gauge svg { right: 2px; width: calc(100% - 2 * var(--lane) - 5px); height: 100%; background: rgb(170 195 255 / 0.08); fill: #5f6f96; }

.gauge .handle {
  inset: calc(100% * var(--shown) / var(--deepest) - 1.5px) 0 auto;
  height: 3px;
  border-radius: 2px;
  background: white;
  box-shadow: 0 0 0 1px black;
}

.gauge .mark {
  top: calc(100% * var(--first) / var(--deepest) - 2px);
  left: 2px;
  width: calc(2 * var(--lane));
  height: calc(100% * (var(--last) - var(--first)) / var(--deepest) + 4px);
  background: linear-gradient(to right, var(--left, transparent) 50%, var(--right, transparent) 50%);
}

.mark.heat { --left: #ff8a1f; }
.mark.rain { --right: #45b0ff; }

.trouble { position: fixed; inset: 45% 0 auto; text-align: center; }

.notice {
  position: fixed;
  inset: calc(var(--cliff) + var(--button) + 0.65rem) 0 auto;
  width: fit-content;
  max-width: var(--between);
  margin: 0 auto;
  border-radius: 2rem;
  background: var(--glass);
  text-align: center;
  pointer-events: none;
}

.notice:not(:empty) { padding: 0.4rem 1rem; }

/* The title and the readings share a row, so that the header keeps to the cliff's top third. */
@media (max-width: 760px) {
  header { display: grid; grid-template-columns: 1fr auto; align-items: center; gap: 0 0.4rem; padding: 0.2rem 0.5rem; background: rgb(5 7 14 / 0.7); }
  header hgroup { display: contents; }
  h1 { font-size: clamp(0.8rem, 4.1vw, 1.4rem); }
  .hint { grid-area: 2 / 1 / auto / -1; font-size: clamp(0.72rem, 3vw, 0.85rem); line-height: 1.2; }
  .readings { gap: 2.2vw; }
  .readings dd { font-size: clamp(0.85rem, 4vw, 1.1rem); line-height: 1.15; }
  .readings dt { font-size: clamp(0.62rem, 2.6vw, 0.72rem); line-height: 1.15; }
  .gauge { top: 4.8rem; }
}

@media (max-width: 480px) {
  .toolbar button, .ways-out button { font-size: 0.875rem; }
  .past button { padding: 0 1.8vw; font-size: 0.78rem; line-height: 1.1; white-space: normal; }
  .past svg { display: none; }
  .notice, .mark-name { font-size: 0.8rem; }
}

/* The toolbar moves left, out of the knob's way. */
@media (max-width: 400px) {
  .toolbar { left: calc(50% - 1.05rem); gap: 0; }
}

@media (max-height: 420px) {
  :root { --button: 2rem; --foot: max(0.4rem, env(safe-area-inset-bottom)); }
}
