.preview { display: flex; flex-direction: column; height: 100%; background: var(--desk) }
header { display: flex; flex-wrap: wrap; align-items: center; justify-content: space-between; gap: 0.5rem 1rem; min-height: 3.5rem; padding: 0.5rem 1rem }
.sizes { max-width: 100%; overflow-x: auto }
.sizes button { flex: none }
.sizes :global(svg) { color: var(--frame) }
.sizes .bad, .sizes .bad :global(svg) { color: var(--fault) }
.empty { margin: auto; max-width: 26rem; border: 0 }
.panel { flex: 1; min-height: 0; display: flex; flex-direction: column; margin: 0; padding: 0 }

/* The zoom buttons go in this box's corner, which is the inspector's, where they cover no counts. */
.charted { position: relative; flex: 1; min-height: 0; display: flex; flex-direction: column }
