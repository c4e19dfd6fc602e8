header {
  display: flex;
  align-items: center;
  justify-content: space-between;
  gap: 1rem;
  margin: -1.25rem -1.25rem -0.4rem;
  padding: 0.8rem 1.25rem;
  border-radius: var(--radius) var(--radius) 0 0;
  background: var(--amber);
  color: var(--navy);
}

.carrier { display: flex; flex-wrap: wrap; align-items: center; gap: 0.25rem 0.6rem; }

.same-card {
  padding: 0.1rem 0.55rem;
  border-radius: 1rem;
  background: var(--navy);
  color: white;
  font-size: 0.78rem;
  font-weight: 600;
  white-space: nowrap;
}

.lane { display: flex; align-items: center; gap: 0.5rem; font: 700 1.1rem var(--font-mono); }

.rates {
  border: 0;
  background: none;
  --row-background: var(--paper);

  :global(th), :global(td) { height: auto; padding: 0.3rem 0.25rem; background: none; vertical-align: baseline; }
  :global(td:first-child), :global(td:last-child) { font: 700 0.92rem var(--font-mono); }
}

.terms { display: grid; gap: 0.3rem; padding-left: 1.3rem; font-size: 0.88rem; line-height: 1.4; }
.terms li { margin: 0; }
.terms b { color: var(--blue); }
