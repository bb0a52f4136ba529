.step { display: grid; grid-template-columns: minmax(0, 1fr) 7rem auto; gap: 0.4rem; white-space: nowrap }
