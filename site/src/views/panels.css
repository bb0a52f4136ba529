form { display: grid; gap: 0.8rem; max-width: none }

.detour { width: 100%; white-space: normal }
.confirm { width: 100%; min-height: 2.9rem; font-size: 1rem }
.confirm:enabled { background: var(--verb); color: var(--paper) }
.confirm:enabled:hover { filter: brightness(1.12) }

.stepper { display: flex; align-items: center; gap: 0.4rem }
.stepper p { flex: 1; display: grid }
.stepper small { color: var(--muted-foreground) }
.stepper strong { font: 700 1.4rem/1.25 var(--font-heading); color: var(--verb) }
