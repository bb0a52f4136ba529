.ghost { margin: 0.25rem 0 -0.35rem -0.6rem; color: var(--muted-foreground) }
