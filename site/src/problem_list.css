.problems { flex: none; display: flex; flex-direction: column; max-height: 42%; border-top: 1px solid var(--border) }
.verdict { display: flex; align-items: center; gap: 0.5rem; margin: 0; padding: 0.7rem 1rem; font-weight: 600; color: var(--frame) }
.verdict.bad { color: var(--fault) }
.verdict .muted { font-weight: 400 }
ul { margin: 0; padding: 0; list-style: none; overflow: auto }
li { margin: 0; border-top: 1px solid var(--border) }
button { display: grid; justify-content: stretch; gap: 0.15rem; width: 100%; padding: 0.55rem 1rem; border-radius: 0; text-align: start; outline-offset: -2px }
button:hover { background: var(--desk) }
.place { display: flex; flex-wrap: wrap; align-items: center; gap: 0.35rem }
.message { overflow-wrap: anywhere }

@media (max-width: 48rem) {
  .problems { max-height: 50% }
  .verdict { padding-block: 0.4rem }
}
