.chart { width: 100%; height: auto; overflow: visible; font-size: 12.5px; }

text { fill: var(--muted-foreground); }
.price-tick, .before { text-anchor: end; }
.weight-tick, .zone-name { text-anchor: middle; }
.zone-name { fill: var(--foreground); font-weight: 600; }

.zone { fill: var(--amber); opacity: 0.2; }
.grid { stroke: var(--rule); }

polyline { fill: none; stroke-linejoin: round; }
.price { stroke: var(--blue); stroke-width: 3; }
.plain { stroke: var(--muted-foreground); stroke-width: 1.3; stroke-dasharray: 4 4; }

.right { fill: var(--green); stroke: var(--paper); stroke-width: 2; }
.probe { fill: var(--paper); stroke: var(--blue); stroke-width: 2; }
.miss { stroke: var(--red); stroke-width: 3; stroke-linecap: round; }

.pin circle { fill: var(--muted-foreground); }
.pin line { stroke: var(--muted-foreground); stroke-dasharray: 1 3; }
.greater circle { fill: var(--green); }
.greater line { stroke: var(--green); }
.greater text { fill: var(--foreground); font-weight: 700; }

.legend {
  display: flex;
  flex-wrap: wrap;
  gap: 0.2rem 1rem;
  padding: 0;
  color: var(--muted-foreground);
  font-size: 0.82rem;
  list-style: none;

  li { display: flex; align-items: center; gap: 0.35rem; margin: 0; }
}

.key-price::before { content: ""; width: 1.1rem; border-top: 3px solid var(--blue); }
.key-plain::before { content: ""; width: 1.1rem; border-top: 2px dashed; }
.key-right::before { content: "●" / ""; color: var(--green); }
.key-miss::before { content: "✕" / ""; color: var(--red); font-weight: 700; }

/* The drawing shrinks on a phone, so its words are drawn larger. */
@media (width < 44rem) {
  .chart { font-size: 17px; }
}
