.verdict .stamp {
  align-self: center;
  margin-block: 0.3rem 0.4rem;
  padding: 0.35rem 1rem;
  border: 4px double;
  border-radius: 6px;
  outline: none;
  color: var(--red);
  font: 800 1.3rem var(--font-mono);
  letter-spacing: 0.05em;
  text-align: center;
  text-transform: uppercase;
  rotate: -3deg;

  &.right { color: var(--green); }
  &.plain { color: var(--muted-foreground); }
}

@media (prefers-reduced-motion: no-preference) {
  .stamp { animation: stamp 180ms ease-in; }
}

@keyframes stamp {
  from { scale: 1.35; opacity: 0; }
}

.figures {
  display: grid;
  grid-template-columns: 1fr 1fr;
  gap: 0.75rem;
  margin: 0;
  padding-block: 0.6rem;
  border-block: 1px solid var(--rule);
  font-size: 0.88rem;

  dt { color: var(--muted-foreground); }
  dd { margin: 0; }
}

.figure { font: 700 1.45rem var(--font-mono); }
.wrong { color: var(--red); font-weight: 600; }

.slip { padding-left: 0.75rem; border-left: 3px solid var(--red); }
.slip h4 { margin: 0 0 0.15rem; font-size: 1.05rem; }
.others { padding: 0; color: var(--muted-foreground); font-size: 0.88rem; list-style: none; }
.doubt { padding: 0.5rem 0.7rem; border-radius: 5px; background: var(--tint); font-size: 0.88rem; }

.chips { display: flex; flex-wrap: wrap; gap: 0.35rem; padding: 0; list-style: none; }

.chips li {
  display: flex;
  align-items: center;
  gap: 0.25rem;
  margin: 0;
  padding: 0.15rem 0.6rem;
  border: 1px dashed var(--rule);
  border-radius: 1rem;
  color: var(--muted-foreground);
  font-size: 0.85rem;
}

.earned li {
  border: 1px solid transparent;
  background: color-mix(in srgb, var(--green) 13%, transparent);
  color: var(--green);
  font-weight: 600;
}

footer { display: grid; gap: 0.5rem; margin-top: auto; }
