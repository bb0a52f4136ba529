section { display: grid; gap: 0.75rem; margin: 0; padding: 1rem clamp(0.6rem, 2vw, 1.25rem) }
h3 { font-size: 1.2rem }

.week { display: grid; grid-template-columns: repeat(7, minmax(0, 1fr)); gap: 0.4rem }
label { align-content: start; gap: 0.2rem; padding: 0.5rem; border-radius: var(--radius) }
small { color: var(--muted-foreground); font-weight: 400 }
.unusual { background: var(--selected) }

@media (max-width: 44rem) {
  .week { grid-template-columns: repeat(3, minmax(0, 1fr)) }
  .past { display: none }
}
