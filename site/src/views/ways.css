.ways { display: grid; gap: 0.5rem; margin-top: 0.2rem; padding-top: 0.6rem; border-top: 1px solid color-mix(in srgb, var(--late) 30%, transparent) }
.way { display: grid; grid-template-columns: 7rem minmax(0, 1fr); align-items: center; gap: 0.7rem }
button { border: 1px solid var(--late); font-weight: 600 }
button:not(:hover) { background: var(--paper) }
small { color: var(--foreground); line-height: 1.35 }

.forewarning { padding: 0.75rem 0.9rem; border: 1px solid var(--late); border-radius: var(--radius) }
