@import "stet/look";

@palette { color: #1d6b62; gray: warm }

:root {
  --font-size: 15px;
  --font-heading: "Iowan Old Style", "Palatino Linotype", Palatino, Georgia, "Liberation Serif", serif;
  --radius: 8px;

  --desk: light-dark(#f5f0e6, #171614);
  --paper: light-dark(#fffdf8, #22201d);
  --track: light-dark(#f0eadc, #302d28);

  /* Each verdict has a color, and so has a task that's pushed or made late. */
  --today: light-dark(#2b62b0, #8db6f2);
  --deferred: light-dark(#1d6b62, #6cc7b9);
  --delegated: light-dark(#7a4aa5, #c6a2e8);
  --dropped: light-dark(#6f675c, #aaa195);
  --finished: light-dark(#4c7a1e, #a3d06f);
  --pushed: light-dark(#a85f00, #f0b35a);
  --late: light-dark(#bb2d20, #ff8f80);
}

html { background: var(--desk) }
body { background: none; overflow-wrap: anywhere }
button, table { overflow-wrap: normal }
h1, h2, h3 { margin: 0; font-family: var(--font-heading) }
p { margin: 0 }

.page { max-width: 78rem; margin-inline: auto; padding: 0 clamp(0.75rem, 3vw, 2rem) 3rem }

.masthead { display: flex; flex-wrap: wrap; align-items: center; gap: 0.25rem 2rem; padding-block: 0.85rem }
.masthead h1 { display: flex; align-items: center; gap: 0.5rem; font-size: clamp(1.1rem, 4vw, 1.4rem) }
.masthead .tools { display: flex; margin-left: auto }
.masthead h1 svg { color: var(--late) }

@media (max-width: 50rem) {
  .masthead { column-gap: 0 }
  .masthead [role="tablist"] { order: 1; width: 100%; justify-content: space-between }
}

.sheet { border: 1px solid var(--border); border-radius: 12px; background: var(--paper) }
dialog { width: min(34rem, 100vw - 1.5rem) }
dialog h2 { font-size: 1.4rem; outline: none }
.badge { white-space: normal }
.badge.delegated { color: var(--delegated); background: color-mix(in srgb, currentColor 12%, transparent) }

.screen { display: grid; grid-template-columns: minmax(0, 1fr); gap: 1rem; padding: 0 }
.screen-header { display: flex; flex-wrap: wrap; align-items: center; gap: 0.5rem; margin-top: 0.5rem }
.screen-header hgroup { flex: 1 1 16rem }
.screen-header h2 { font-size: 1.5rem }

@media print {
  html { background: none }
  .masthead, button { display: none }
}
