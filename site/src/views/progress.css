.verdict-today { --color: var(--today) }
.verdict-deferred { --color: var(--deferred) }
.verdict-delegated { --color: var(--delegated) }
.verdict-dropped { --color: var(--dropped) }
.verdict-finished { --color: var(--finished) }

.progress { display: flex; flex-wrap: wrap; align-items: baseline; gap: 0.3rem 1rem }
.progress p { color: var(--muted-foreground) }
.owed strong { margin-right: 0.4rem; color: var(--foreground); font: 700 1.2rem var(--font-heading) }
.news { flex: 1 1 14rem; overflow: hidden; text-align: end; text-overflow: ellipsis; white-space: nowrap }

.strip { display: flex; width: 100%; height: 10px }
.strip span { border-radius: 3px; background: var(--color, light-dark(#dccfb6, #454037)); box-shadow: 0 0 0 2px var(--desk) }
.strip .current { --color: var(--late) }

.decided { width: 100%; margin: 0; padding: 0; border: 0; color: var(--muted-foreground); font-size: 0.85rem }
.decided summary { width: fit-content; padding: 0 }

.summary { display: flex; flex-wrap: wrap; justify-content: space-between; align-items: end; gap: 1.25rem 3rem; padding: 1.5rem clamp(1rem, 3vw, 2rem) }
.verdict { display: grid; justify-items: start; gap: 0.3rem }
h2 { font-size: clamp(1.8rem, 6vw, 2.4rem); outline: none; scroll-margin-top: 6rem }

.stamp {
  display: flex;
  align-items: center;
  gap: 0.3rem;
  margin-bottom: 0.4rem;
  padding: 0.15rem 0.7rem;
  border: 4px double;
  border-radius: 6px;
  color: var(--late);
  font-weight: 800;
  letter-spacing: 0.14em;
  text-transform: uppercase;
  rotate: -4deg;
}

dl { display: flex; flex-wrap: wrap; gap: 1rem 1.5rem; margin: 0 }
dl div { display: block; min-width: 6.5rem; padding-top: 0.4rem; border-top: 3px solid var(--color) }
dd { margin: 0; color: var(--color); font: 700 2rem/1.2 var(--font-heading) }
dd small { color: var(--muted-foreground); font: 0.85rem var(--font-sans) }

@media (prefers-reduced-motion: no-preference) {
  .stamp { animation: stamp 0.35s ease-in }
}

@keyframes stamp {
  from { opacity: 0; scale: 2.2 }
}
