.task-card { display: grid; gap: 0.6rem; padding: 1rem clamp(1rem, 3vw, 1.5rem) 1.4rem }

/* The edges of the cards that are still to come. */
.on-pile {
  box-shadow:
    0 11px 0 -6px var(--paper), 0 11px 0 -5px var(--border),
    0 22px 0 -12px var(--paper), 0 22px 0 -11px var(--border),
    0 24px 30px -18px rgb(60 40 0 / 0.35);
}

header { display: flex; flex-wrap: wrap; align-items: center; margin-right: -0.4rem }
.task-card > header > :global(button) { padding-inline: 0.4rem; color: var(--muted-foreground) }
.due { flex: 1; color: var(--late); font-size: 0.78rem; font-weight: 700; letter-spacing: 0.07em; text-transform: uppercase; white-space: nowrap }
h2 { font-size: clamp(1.55rem, 5vw, 1.95rem); line-height: 1.15; outline: none; scroll-margin-top: 4rem }
.facts { display: flex; flex-wrap: wrap; gap: 0.35rem }

.verb-do { --verb: var(--today) }
.verb-defer { --verb: var(--deferred) }
.verb-delegate { --verb: var(--delegated) }
.verb-drop { --verb: var(--dropped) }

.choices :global([role="tablist"]) {
  display: grid;
  grid-template-columns: repeat(4, 1fr);
  gap: 0.4rem;
  margin: 0.4rem 0 1rem;
  border: 0;
  box-shadow: none;
  overflow: visible;
}

.choices :global([role="tab"]) {
  flex-direction: column;
  gap: 0.15rem;
  height: auto;
  margin: 0;
  padding: 0.55rem 0;
  border: 1px solid var(--border);
  border-radius: var(--radius);
  box-shadow: none;
}

.choices :global([role="tab"][aria-selected="true"]) {
  border-color: var(--verb);
  background: color-mix(in srgb, var(--verb) 11%, transparent);
  color: var(--verb);
}

.choices :global([role="tabpanel"]) { display: grid; gap: 0.6rem; padding: 0 }

@media (width > 56rem) {
  .task-card { position: sticky; top: 1rem }
}

@media (prefers-reduced-motion: no-preference) {
  .task-card { animation: deal 0.35s ease-out }
}

@keyframes deal {
  from { opacity: 0.4; transform: translateY(10px) rotate(-0.6deg) }
}
