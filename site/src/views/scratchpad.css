.scratchpad {
  --line: 1.7rem;
  display: grid;
  flex: 1;
  grid-template-columns: minmax(0, 1fr) minmax(6.5rem, auto);
  border: 1px solid var(--input);
  border-radius: 6px;
  background: linear-gradient(transparent calc(100% - 1px), var(--rule) 0) top / 100% var(--line), var(--tint);
  font: 1rem / var(--line) var(--font-mono);

  &:focus-within { outline: 2px solid var(--ring); outline-offset: -1px; }
}

textarea {
  height: 100%;
  max-height: none;
  padding: 0 0.6rem;
  border: 0;
  outline: none;
  background: none;
  box-shadow: none;
  font: inherit;
  white-space: pre;
  resize: none;
  field-sizing: fixed;
  scrollbar-width: none;
}

.results {
  padding: 0 0.6rem;
  border-left: 1px solid color-mix(in srgb, var(--red) 45%, transparent);
  color: var(--blue);
  font-weight: 700;
  text-align: right;
  list-style: none;

  li { height: var(--line); margin: 0; }
}

textarea::placeholder, .results.hinted {
  color: var(--muted-foreground);
  font-style: italic;
  font-weight: 400;
  opacity: 0.75;
}
