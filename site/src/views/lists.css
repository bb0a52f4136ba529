.days {
  display: grid;
  grid-template-columns: repeat(auto-fill, minmax(min(19rem, 100%), 1fr));
  gap: 1rem;
}

.day { padding: 1rem 1.15rem; break-inside: avoid }
.day.today { border-color: var(--primary); box-shadow: 0 0 0 1px var(--primary) }
.day header { display: flex; justify-content: space-between; align-items: baseline; gap: 0.5rem }
h3 { font-size: 1.2rem }
h3 small { font: 400 0.85rem var(--font-sans) }
small, .load, .length { color: var(--muted-foreground); font-size: 0.85rem }
.load, .length { white-space: nowrap; font-variant-numeric: tabular-nums }

.gauge { height: 5px; margin-block: 0.5rem; border-radius: 3px; background: var(--track) }
.gauge div { height: 100%; border-radius: inherit; background: var(--primary) }

ul { margin: 0; padding: 0; list-style: none }
li { display: flex; align-items: baseline; gap: 0.5rem; margin: 0; padding-block: 0.45rem }
li + li { border-top: 1px solid var(--border) }
.what { flex: 1; display: grid; justify-items: start; gap: 0.2rem; min-width: 0 }
.reopen { align-self: start; margin: -0.15rem -0.4rem -0.15rem 0; color: var(--muted-foreground) }
.title { font-weight: 400 }
.ticked .title { text-decoration: line-through; color: var(--muted-foreground) }
