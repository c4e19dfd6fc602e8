.route {
  display: grid;
  grid-template-columns: repeat(9, minmax(0, 1fr));
  margin: 0 0 1rem;
  padding: 0;
  list-style: none;
}

li {
  --tone: var(--muted-foreground);
  position: relative;
  display: grid;
  justify-items: center;
  align-content: start;
  margin: 0;
  font-size: 0.86rem;
  line-height: 1.3;
  text-align: center;

  &.signed { --tone: var(--green); }
  &.owed { --tone: var(--red); }

  /* The leg from the stop before. */
  & + li::before {
    content: "";
    position: absolute;
    top: 0.6rem;
    right: 50%;
    width: 100%;
    border-top: 2px dotted color-mix(in srgb, var(--muted-foreground) 50%, transparent);
  }
}

.pips {
  z-index: 1;
  display: flex;
  gap: 3px;
  margin-bottom: 0.3rem;
  padding: 4px 5px;
  border: 1.5px solid var(--tone);
  border-radius: 1rem;
  background: var(--paper);

  i { width: 9px; height: 9px; border-radius: 50%; background: var(--rule); transition: background 0.5s; }
  .lit { background: var(--green); }
}

.name { font-weight: 600; }
small { color: var(--tone); font-size: 0.78rem; }

.cleared {
  display: flex;
  align-items: center;
  justify-content: center;
  gap: 0.5rem;
  margin: 0 0 1rem;
  padding: 0.6rem 1rem;
  border-radius: var(--radius);
  background: var(--green);
  color: var(--paper);
}

/* A phone has two stops on each line, with their pips beside their names. */
@media (width < 44rem) {
  .route { grid-template-columns: repeat(2, minmax(0, 1fr)); gap: 0.25rem 0.5rem; margin-block: -0.6rem 0.6rem; }
  li { grid-template-columns: auto 1fr; justify-items: start; column-gap: 0.4rem; font-size: 0.8rem; line-height: 1.2; text-align: start; }
  li + li::before { content: none; }
  .pips { grid-row: span 2; align-self: center; gap: 2px; margin: 0; padding: 4px; }
  .pips i { width: 7px; height: 7px; }
}
