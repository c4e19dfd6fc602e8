.quote-form { max-width: none; align-items: stretch; }
header { display: flex; align-items: baseline; justify-content: space-between; }
header .link { font-size: 0.88rem; }

.quote-form > button { align-self: stretch; }
.quote-form > .primary { min-height: 2.75rem; font-size: 1rem; }

.figures { display: grid; grid-template-columns: repeat(2, minmax(0, 1fr)); gap: 0.75rem; }
.figures .input { min-height: 2.75rem; }
.figures input { min-width: 0; font: 700 1.15rem var(--font-mono); text-align: right; }
.figures .input:has([aria-invalid="true"]) { border-color: var(--red); }

[role="alert"] { color: var(--red); font-size: 0.9rem; }

.reminder { padding: 0; font-weight: 600; list-style: none; }

@media (width >= 64rem) {
  .reminder { display: none; }
}
