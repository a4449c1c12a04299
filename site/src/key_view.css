.key {
  flex: none;
  max-height: 28%;
  margin: 0;
  padding: 0.4rem 1rem;
  overflow: auto;
  border: 0;
  border-top: 1px solid var(--border);
  border-radius: 0;
  background: var(--background);
  font-size: 0.8rem;
  line-height: 1.3;
  --swatch: 1.35rem;
}

summary { padding: 0.15rem 0; font-weight: 600 }
ul { display: flex; flex-wrap: wrap; gap: 0.5rem 1.5rem; margin: 0.4rem 0; padding: 0; list-style: none }
li { display: flex; align-items: center; gap: 0.5rem; margin: 0 }
p { margin: 0 }
.side { color: var(--muted-foreground) }
.how { margin-block: 0.5rem 0.25rem }
