header { display: flex; align-items: center; gap: 0.25rem; padding: 0.5rem 1rem; border-bottom: 1px solid var(--border) }
h1 { display: flex; flex: none; align-items: center; gap: 0.5rem; margin: 0 1rem 0 0; font-size: 1.2rem }
h1 :global(svg) { width: 1.5rem; height: 1.5rem; color: var(--frame) }
.current { flex: 0 1 auto; min-width: 0; max-width: 20rem }
.title { overflow: hidden; text-overflow: ellipsis; white-space: nowrap }
.end { margin-inline-start: auto }
.example { display: grid; padding-block: 0.2rem; text-align: start }
.example small { color: var(--muted-foreground) }

@media (max-width: 48rem) {
  header { gap: 0; padding-inline: 0.6rem }
  h1 { margin-right: 0.5rem }
  header > :global(.ghost) { padding-inline: 0.55rem }
}
