.counts { flex: 1; min-height: 0; display: flex; flex-direction: column; padding: 0 1rem 1rem }
.counts > :global(*) { min-height: 0; max-height: 100%; background: var(--background) }
.counts :global(td.wrap) { overflow-wrap: anywhere; text-wrap: pretty }
button { display: inline-flex; flex-wrap: wrap; align-items: baseline; justify-content: end; gap: 0 0.5rem; width: 100%; padding: 0 }
button:hover .after { text-decoration: underline }
.after { font-variant-numeric: tabular-nums }
.change { color: var(--frame); font-weight: 600 }
.sections { display: block; white-space: normal; line-height: 1.3; color: var(--marker); font-variant-numeric: tabular-nums }
.bad .after { color: var(--fault); font-weight: 700 }
