.stuck {
  display: flex;
  align-items: center;
  gap: 0.75rem;
  padding: 0.8rem 0.9rem;
  border-radius: var(--radius);
  background: var(--warning-soft);
}

.tally { display: grid; color: var(--late); font-size: 2.2rem; rotate: -6deg }

.reconsider { display: grid; gap: 0.5rem; margin-top: 0.4rem }
.reconsider button { width: 100% }
.reconsider small { color: var(--muted-foreground); text-align: center }
