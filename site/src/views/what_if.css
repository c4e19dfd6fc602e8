.what-if { margin-top: auto; padding-top: 0.75rem; border-top: 1px solid var(--rule); }
.what-if input { width: 100%; }
.reading b { font-family: var(--font-mono); }
