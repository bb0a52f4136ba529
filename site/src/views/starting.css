.example {
  display: flex;
  flex-wrap: wrap;
  align-items: center;
  gap: 0.5rem 1rem;
  margin-bottom: 0.85rem;
  padding: 0.5rem 0.6rem 0.5rem 1rem;
  border-radius: 10px;
  background: #173f3a;
  color: #e6f2ee;
  font-size: 0.93rem;
}

.example p { flex: 1 1 20rem }
.example button { background: #e6f2ee; color: #173f3a }
.alert { margin-bottom: 0.85rem }

.empty { padding-block: 5rem }
.empty h2 { font-size: 2rem }

textarea { min-height: 8rem; max-height: 30dvh }
.pasted { max-height: 22dvh; overflow: auto; margin: 0; padding: 0 }
.pasted li { display: flex; justify-content: space-between; gap: 1rem }
.pasted small { color: var(--muted-foreground); white-space: nowrap }

@media print {
  .example { display: none }
}
