.working {
  border: 0;
  background: none;
  --row-background: var(--paper);

  :global(th), :global(td) { height: auto; padding: 0.35rem 0.5rem; white-space: normal; }
  :global(th) { background: none; }
  :global(td:first-child) { width: 55%; }
  :global(tr:has(.slipped)) { --row-background: color-mix(in srgb, var(--red) 11%, var(--paper)); }
}

small { display: block; white-space: pre-line; color: var(--muted-foreground); }

.figure, .beside { font: 0.9rem var(--font-mono); white-space: pre; }
.figure, .slipped { font-weight: 700; }
.same { color: var(--muted-foreground); }
.slipped, .carried { color: var(--red); }
.slipped::before { content: "✗ " / "Slip: "; }

@media (width < 44rem) {
  .working :global(th), .working :global(td) { padding-inline: 0.2rem; }
  .working :global(td:first-child) { overflow-wrap: anywhere; }
  .figure, .beside { font-size: 0.74rem; }
  small { font-size: 0.76rem; }

  /* Three columns of sizes don't fit unbroken, so each step's figures go under its words. */
  .with-sizes .working {
    :global(tr) { display: grid; grid-template-columns: minmax(0, 2fr) minmax(0, 3fr); }
    :global(td:first-child) { grid-column: 1 / -1; width: auto; padding-bottom: 0; border-bottom: 0; }
    :global(th:first-child) { grid-column: 1 / -1; }
    :global(td) { box-shadow: none; }
  }
}
