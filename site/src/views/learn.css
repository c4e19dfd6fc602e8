.lessons { display: grid; grid-template-columns: repeat(auto-fit, minmax(15rem, 1fr)); gap: 1.25rem; }
.lessons .paper { gap: 0.4rem; padding-block: 1rem; }
.lessons .shown { box-shadow: 0 0 0 3px var(--amber); }
.lessons .link { align-self: start; margin-top: auto; }

.bench {
  display: grid;
  flex: 1;
  grid-template-columns: repeat(auto-fit, minmax(14rem, 1fr));
  align-items: center;
  gap: 1.25rem;
}

.bench :global(.cargo) { margin: 0; }

.sliders { display: grid; gap: 0.7rem; }
.sliders span { display: flex; justify-content: space-between; }
.sliders input { width: 100%; }
b { font-family: var(--font-mono); }

.outcome {
  display: flex;
  align-items: center;
  gap: 1rem;
  padding: 0.75rem 1rem;
  border-radius: 6px;
  background: var(--tint);

  b { font-size: 1.5rem; }
}
