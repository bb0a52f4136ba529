.tasks { padding: 1rem; --background: var(--paper) }
