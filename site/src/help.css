.help { width: min(34rem, 100vw); max-width: none; --swatch: 1.25rem }
header { display: flex; align-items: center; justify-content: space-between }
h2 { margin: 0 }
h3 { margin: 1.5rem 0 0.25rem }
dl { display: block; margin: 0 }
dt { margin-top: 0.7rem }
dt code { padding: 0; background: none; font-weight: 600; color: var(--frame) }
dd { margin: 0 }
ul { margin: 0; padding: 0; list-style: none }
li { display: flex; align-items: center; gap: 0.75rem; margin: 0; padding-block: 0.35rem; border-top: 1px solid var(--border) }
li div { flex: 1 }
small { display: block; color: var(--muted-foreground) }
.symbol { flex: none; display: flex; justify-content: center; width: 5rem }
.loops { white-space: nowrap; font-variant-numeric: tabular-nums; color: var(--muted-foreground) }
