.editor { flex: 1; min-height: 0; overflow: auto; background: var(--paper) }
.layers { position: relative; min-height: 100% }

/* These two have to break their lines in the same places. */
.copy, textarea {
  box-sizing: border-box;
  padding: 1rem 1rem 2rem 3rem;
  font: 0.875rem / 1.7 ui-monospace, "SF Mono", Menlo, Consolas, monospace;
  font-variant-ligatures: none;
  white-space: pre-wrap;
  overflow-wrap: break-word;
}

textarea {
  position: absolute;
  inset: 0;
  width: 100%;
  height: 100%;
  max-height: none;
  field-sizing: fixed;
  overflow: hidden;
  resize: none;
  border: 0;
  border-radius: 0;
  outline: 0;
  box-shadow: none;
  background: none;
  color: transparent;
  caret-color: var(--ink);
}

textarea::selection { background: color-mix(in srgb, var(--cursor) 20%, transparent); color: transparent }
.editor:focus-within { box-shadow: inset 2px 0 var(--frame) }

.line { position: relative; min-height: 1lh; color: var(--ink) }

.line::before {
  content: attr(data-number);
  position: absolute;
  right: calc(100% + 0.8rem);
  font-size: 0.75rem;
  line-height: 2;
  white-space: nowrap;
  color: var(--muted-foreground);
}

.line.faulty::before { color: var(--fault); font-weight: 700 }
.label { color: var(--frame); font-weight: 700 }
.fault { text-decoration: underline wavy var(--fault) 1px; text-underline-offset: 0.3em; text-decoration-skip-ink: none }
.selected { border-radius: 3px; background: var(--highlight); box-shadow: 0 0 0 1px var(--cursor) }

/* Below this size, an iPhone zooms in on a field that's tapped. */
@media (pointer: coarse) {
  .copy, textarea { font-size: 1rem; line-height: 1.5 }
}
