.working {
  border: 0;
  background: none;
  --row-background: var(--paper);

  :global(th), :global(td) { height: auto; padding: 0.35rem 0.5rem; white-space: normal; }
  :global(th) { background: none; }
  :global(td:first-child) { width: 48%; }
  :global(tr:has(.slipped)) { --row-background: color-mix(in srgb, var(--red) 11%, var(--paper)); }
}

small { display: block; color: var(--muted-foreground); }

.figure, .beside { font: 0.9rem var(--font-mono); }
.figure, .slipped { font-weight: 700; }
.same { color: var(--muted-foreground); }
.slipped, .carried { color: var(--red); }
.slipped::before { content: "✗ " / "Slip: "; }
