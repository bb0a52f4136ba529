.tasks { padding: 1rem; --background: var(--paper) }
.actions { display: inline-flex }
.actions :global(button) { margin-inline: 0 }
