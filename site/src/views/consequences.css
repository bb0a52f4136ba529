h3 { display: flex; align-items: center; gap: 0.4rem; font: 600 0.95rem var(--font-sans); letter-spacing: 0 }

.pushes h3, .delay { color: var(--pushed) }
ol { margin: 0.4rem 0 0 0.3rem; padding: 0; list-style: none }

li {
  position: relative;
  display: grid;
  grid-template-columns: 1fr auto;
  gap: 0 0.75rem;
  margin: 0;
  padding: 0.2rem 0 0.2rem 1rem;
  border-left: 2px solid color-mix(in srgb, var(--pushed) 35%, transparent);
  line-height: 1.35;
}

li::before {
  content: "";
  position: absolute;
  inset: 0.6rem auto auto -5px;
  border: 4px solid var(--pushed);
  border-radius: 50%;
}

li small { grid-column: 1 / -1; color: var(--muted-foreground) }
li .tight { color: var(--late) }
.delay { grid-area: 1 / 2; font-size: 0.85rem; font-weight: 600 }

.missed {
  display: grid;
  gap: 0.4rem;
  padding: 0.75rem 0.9rem;
  border: 1px solid var(--late);
  border-radius: var(--radius);
  background: color-mix(in srgb, var(--late) 8%, transparent);
}

.missed h3 { color: var(--late) }
