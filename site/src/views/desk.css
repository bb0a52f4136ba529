.desk { display: grid; grid-template-columns: minmax(0, 28rem) minmax(0, 1fr); gap: 1.5rem; align-items: start }

@media (max-width: 56rem) {
  .desk { grid-template-columns: minmax(0, 1fr) }
}
