.fabric { flex: 1; min-height: 0; container-type: size }
svg { display: block; width: 100cqw; height: 100cqh }
path { stroke: color-mix(in srgb, currentColor 60%, black); stroke-width: 1.6; stroke-linejoin: round }
.backing { fill: none; stroke-width: 34; stroke-linecap: round }
.purled { fill: color-mix(in srgb, currentColor 88%, black) }
.knitted { fill: currentColor }
.eyelet { fill: var(--desk); stroke-width: 4 }
.raised { fill: color-mix(in srgb, currentColor 86%, white) }

footer { display: flex; flex-wrap: wrap; align-items: center; gap: 0.5rem 1rem; padding: 0.75rem 1rem; border-top: 1px solid var(--border); background: var(--background) }
p { margin: 0 }
.yarns { display: flex; gap: 0.6rem }
.yarns button { width: 1.75rem; height: 1.75rem; min-height: 0; border-radius: 50% }
.yarns button[aria-pressed="true"] { box-shadow: 0 0 0 2px var(--background), 0 0 0 4px var(--ink) }
