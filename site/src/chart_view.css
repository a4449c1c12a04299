.chart-frame { flex: 1; min-height: 0 }

.chart {
  container-type: size;
  container-type: size scroll-state;
  isolation: isolate;
  height: 100%;
  overflow: auto;
  scroll-padding: 1rem 12rem 2rem 3rem;
  align-content: safe center;
  outline-offset: -2px;
}

/* The squares shrink to fit the pane, as far as they can still be read. */
.sheet {
  --to-width: max(11px, (100cqw - 14rem) / max(var(--columns), 1));
  --to-height: max(16px, (100cqh - 3rem) / max(var(--rows), 1));
  --fitted: min(var(--to-width), var(--to-height), 30px);
  --square: round(down, var(--fitted) * var(--zoom), 1px);
  width: max-content;
  margin-inline: auto;
  padding-block: 0.75rem;
  font-size: min(0.75rem, var(--square));
  font-variant-numeric: tabular-nums;
  line-height: 1;
}

.chart-row { display: flex; height: var(--square) }
.chart-row[data-side="back"] { --paper: var(--paper-back) }
.squares { flex: none; width: calc(var(--columns) * var(--square)); height: var(--square); overflow: visible }

/* The margins stay in sight while a wide chart scrolls between them. */
.left-margin, .right-margin { position: sticky; z-index: 1; display: flex; align-items: center; background: var(--desk) }
.left-margin { left: 0; width: 2.25rem; justify-content: end; padding-right: 0.4rem; margin-right: 2px }
.right-margin { right: 0; width: 11.25rem; gap: 0.5rem; padding-left: 0.4rem; margin-left: 2px; white-space: nowrap }

/* A heavy edge shows that the chart goes on under a margin. */
@container scroll-state(scrollable: left) { .left-margin { border-right: 2px solid var(--muted-foreground) } }
@container scroll-state(scrollable: right) { .right-margin { border-left: 2px solid var(--muted-foreground) } }

.row-number { font-weight: 600 }
.right-margin .row-number { flex: none; width: 1.25rem }
.count { flex: none; min-width: 2.75rem; text-align: right; color: var(--muted-foreground) }
.caption { overflow: hidden; padding-block: 0.15em; text-overflow: ellipsis; font-style: italic; color: var(--muted-foreground) }
.fault, .faulty .count { color: var(--fault); font-weight: 600 }

.ruler { display: flex; height: 1.25rem }
.numbers { position: relative; width: calc(var(--columns) * var(--square)); margin-top: 0.4rem }

.ruler span {
  position: absolute;
  right: calc((var(--number) - 0.5) * var(--square));
  translate: 50%;
  color: var(--muted-foreground);
}

.paper, .selected { fill: var(--paper); stroke: var(--grid); stroke-width: 1px; vector-effect: non-scaling-stroke }
.paper { cursor: pointer }
path:not(.paper) { pointer-events: none }
.lines { fill: none; stroke: var(--ink); stroke-width: 1.4; stroke-linecap: round; stroke-linejoin: round }
.solid { fill: var(--ink) }
.shade { fill: var(--shade) }
.frame { fill: var(--frame); fill-opacity: 0.07; stroke: var(--frame); stroke-width: 1.25px; vector-effect: non-scaling-stroke }
.spare { fill: none; stroke: var(--fault); stroke-width: 1.6 }
.marker { stroke: var(--marker); stroke-width: 3 }
.lacking { fill: var(--fault-wash); stroke: var(--fault); stroke-dasharray: 3 2 }

.selected { fill: var(--highlight) }
.selected_marker { stroke: var(--cursor); stroke-width: 6 }
.picked { fill: none; stroke: var(--cursor); stroke-width: 2.5px; pointer-events: none }
.chart-row:has(.picked) .squares { position: relative }
.current .row-number { color: var(--cursor) }
.swatch { flex: none; height: var(--swatch); max-width: 10rem; overflow: visible }

/* A phone has no room for captions, and a fault takes the place of the count. */
@media (max-width: 48rem) {
  .sheet { --notes: 5rem; --to-width: max(8px, (100cqw - 2.5rem - var(--notes)) / max(var(--columns), 1)) }
  .sheet:has(.fault) { --notes: 7rem }
  .chart { scroll-padding-right: 8rem }
  .right-margin { width: var(--notes); gap: 0 }
  .caption, .faulty .count { display: none }
}
