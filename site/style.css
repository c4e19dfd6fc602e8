@import "stet/look";

@palette { color: #1f4e8c; gray: neutral }

:root {
  --radius: 8px;
  --font-size: 15px;
  --font-mono: ui-monospace, "SF Mono", "Cascadia Mono", Menlo, "Liberation Mono", monospace;
  --desk: light-dark(#eeeae1, #11151c);
  --paper: light-dark(#fffefb, #1b212b);
  --tint: light-dark(#f6f2e8, #242c38);
  --rule: light-dark(#ddd6c6, #364050);
  --navy: #14284b;
  --amber: #ffc340;
  --blue: light-dark(#1f4e8c, #8ab8f5);
  --red: light-dark(#b7301f, #ff9485);
  --green: light-dark(#1c7048, #6fd3a0);
  --ochre: light-dark(#8f5a00, #f0be62);
}

html, body { background: var(--desk); }

.masthead {
  display: flex;
  flex-wrap: wrap;
  align-items: center;
  gap: 0 2rem;
  padding-inline: max(1.25rem, (100% - 80rem) / 2);
  background: var(--navy);
  color: white;

  h1 { display: flex; align-items: center; gap: 0.6rem; margin: 0.9rem 0; font-size: 1.1rem; }
  h1 svg { color: var(--amber); }

  [role="tablist"] { align-self: stretch; margin-inline-start: auto; border: 0; box-shadow: none; }
  [role="tab"] { height: auto; min-height: 2.6rem; color: #c3cee3; }
  [role="tab"]:hover { color: white; }
  [role="tab"]:focus-visible { outline-color: var(--amber); }
  [role="tab"][aria-selected="true"] { border: 0; box-shadow: inset 0 -3px var(--amber); color: white; }
}

[role="tabpanel"] { padding: 0; }

main { max-width: 82.5rem; margin-inline: auto; padding: 1.25rem 1.25rem 3rem; }

.desk { display: grid; grid-template-columns: repeat(3, minmax(0, 1fr)); gap: 1.25rem; }

.review {
  display: grid;
  grid-template-columns: repeat(2, minmax(0, 1fr));
  gap: 1.25rem;
  margin-top: 1.25rem;
}

.paper {
  display: flex;
  flex-direction: column;
  gap: 0.75rem;
  min-width: 0;
  padding: 1.25rem;
  border-radius: var(--radius);
  background: var(--paper);
  box-shadow: 0 1px 2px #0002, 0 6px 18px #0000000d;

  h2 { font-size: 1.1rem; }
  h2, h3, p, ul, ol { margin: 0; }
}

.eyebrow {
  color: var(--muted-foreground);
  font-size: 0.72rem;
  font-weight: 700;
  letter-spacing: 0.09em;
  text-transform: uppercase;
}

@media (width < 64rem) {
  .desk { grid-template-columns: repeat(2, minmax(0, 1fr)); }
  .desk > :last-child { grid-column: 1 / -1; }
  .review { grid-template-columns: minmax(0, 1fr); }
}

@media (width < 44rem) {
  main { padding-inline: 0.75rem; }
  .desk { grid-template-columns: minmax(0, 1fr); }
  .desk, .review { gap: 0.75rem; }
  .review { margin-top: 0.75rem; }
  .masthead h1 { margin-bottom: 0.2rem; }
  .masthead [role="tablist"] { margin-inline-start: 0; }
}
