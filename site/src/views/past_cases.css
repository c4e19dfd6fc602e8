.reopened {
  width: 82rem;
  max-width: calc(100vw - 1rem);
  padding: clamp(0.5rem, 2vw, 1.25rem);
  background: var(--desk);
}

.past { --row-background: var(--paper); }
.result { display: block; min-width: 10rem; white-space: normal; }
