.calendar {
  --date-width: 3.9rem;
  --marks-width: 1.4rem;
  --room-width: 5.9rem;
  display: grid;
  gap: 0.5rem;
  padding: 1rem clamp(0.25rem, 1.5vw, 1rem) 0.6rem;
}

header { display: flex; flex-wrap: wrap; justify-content: space-between; align-items: baseline; gap: 0.25rem 1rem; padding-inline: 0.5rem }
h2 { font-size: 1.2rem }

.kind-planned { --fill: light-dark(#d8cfba, #4d483f); --ink: var(--foreground) }
.kind-penciled { --fill: repeating-linear-gradient(135deg, light-dark(#d8cfba, #4d483f) 0 3px, transparent 3px 6px); --ink: var(--foreground) }
.kind-chosen { --fill: var(--deferred); --ink: var(--paper); --line: var(--deferred) }
.kind-pushed { --fill: #f4bd62; --ink: #3d2400; --line: var(--pushed) }
.kind-late { --fill: var(--late); --ink: var(--paper); --line: var(--late) }
.kind-vacated { --fill: none; --ink: var(--muted-foreground) }

.legend { display: flex; flex-wrap: wrap; gap: 0 0.8rem; color: var(--muted-foreground); font-size: 0.8rem }
.legend span::before { content: ""; display: inline-block; width: 0.65rem; height: 0.65rem; margin-right: 0.3rem; border-radius: 3px; background: var(--fill) }

.rows { position: relative; display: grid }

.day-row {
  display: grid;
  grid-template-columns: var(--date-width) var(--marks-width) minmax(0, 1fr) var(--room-width);
  align-items: center;
  gap: 0;
  min-height: 0;
  padding: 0;
  border: 0;
  border-radius: 0;
  line-height: 1.15;
  text-align: start;
  opacity: 1;
}

.day-row[aria-disabled="true"] { cursor: default }
.starts-week:not(:first-child) { box-shadow: 0 -1px var(--border) }
.day-row:not([aria-disabled="true"]):hover { background: color-mix(in srgb, var(--deferred) 6%, transparent) }
.rows .day-row[aria-pressed="true"] { border-radius: var(--radius); background: color-mix(in srgb, var(--deferred) 9%, transparent); box-shadow: inset 0 0 0 1.5px var(--deferred) }

.date, .room { display: grid; padding-inline: 0.5rem; font-size: 0.85rem; white-space: nowrap }
.room { text-align: end; font-variant-numeric: tabular-nums }
small { color: var(--muted-foreground); font-size: 0.75rem }
.fits { color: var(--deferred) }
.pushes { color: var(--pushed); font-weight: 600 }
.misses { color: var(--late); font-weight: 600 }

.marks, .marks span { display: grid; font-size: 0.85rem }
.flag { color: var(--late) }
.back { color: var(--delegated) }

.track { position: relative; height: 26px; border-radius: 6px; background: var(--track) }

.block {
  position: absolute;
  z-index: 1;
  inset-block: 0;
  overflow: hidden;
  border-radius: 6px;
  background: var(--fill);
  box-shadow: 0 0 0 1px var(--paper);
  color: var(--ink);
  font-size: 0.75rem;
  line-height: 26px;
  text-indent: 0.4rem;
  text-overflow: ellipsis;
  white-space: nowrap;
}

.block.kind-vacated { z-index: 0; outline: 1px dashed var(--pushed); outline-offset: -1px }

.rows > svg {
  position: absolute;
  left: calc(var(--date-width) + var(--marks-width));
  width: calc(100% - var(--date-width) - var(--marks-width) - var(--room-width));
  height: 100%;
  overflow: visible;
  pointer-events: none;
}

path { fill: none; stroke: var(--line); stroke-linecap: round; vector-effect: non-scaling-stroke }
.curve { stroke-width: 1.5; opacity: 0.8 }
.dot { stroke-width: 9 }

@media (prefers-reduced-motion: no-preference) {
  .block:is(.kind-chosen, .kind-pushed, .kind-late) { animation: land 0.3s ease-out }
}

@keyframes land {
  from { opacity: 0; transform: translateY(-14px) }
}
