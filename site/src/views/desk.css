.desk { outline: none; scroll-margin-top: 9rem; }
.primary { min-height: 2.75rem; font-size: 1rem; }

.follow-up { display: flex; gap: 0.5rem; color: var(--ochre); font-size: 0.88rem; }
.follow-up :global(svg) { flex: none; margin-top: 0.15rem; }

.focus { display: flex; align-items: center; gap: 0.6rem; font-size: 0.88rem; white-space: nowrap; }
.focus select { flex: 1; min-width: 0; }
.stay { padding-block: 0.45rem; font-size: 0.88rem; }

.alert { margin: 0 0 1rem; }
.replaced { grid-column: 1 / -1; margin: 0; }

/* This leaves room above a new message for the steps, which are taller on a phone. */
@media (width < 44rem) {
  .desk { scroll-margin-top: min(18rem, 44vh); }
}
