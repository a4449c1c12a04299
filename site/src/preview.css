.preview { display: flex; flex-direction: column; height: 100%; background: var(--desk) }
header { display: flex; flex-wrap: wrap; align-items: center; justify-content: space-between; gap: 0.5rem 1rem; padding: 0.6rem 1rem }
.sizes { max-width: 100%; overflow-x: auto }
.sizes button { flex: none }
.sizes :global(svg) { color: var(--frame) }
.sizes .bad, .sizes .bad :global(svg) { color: var(--fault) }
.empty { margin: auto; max-width: 26rem; border: 0 }
