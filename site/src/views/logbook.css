.logbook {
  display: grid;
  grid-template-columns: minmax(0, 1fr) minmax(0, 2.4fr);
  align-items: start;
  gap: 1.25rem;
}

.totals { grid-column: 1 / -1; }
.totals header { display: flex; align-items: center; justify-content: space-between; }
.totals dd { font-family: var(--font-mono); }
.muted { font-size: 0.88rem; }

@media (width < 64rem) {
  .logbook { grid-template-columns: minmax(0, 1fr); gap: 0.75rem; }
}
