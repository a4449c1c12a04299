.inspector {
  flex: none;
  display: flex;
  align-items: center;
  gap: 0.75rem;
  min-height: 3.75rem;
  padding: 0.4rem 1rem;
  border-top: 1px solid var(--border);
  background: var(--background);
  --swatch: 2rem;
}

p { margin: 0 }
.where { font-size: 0.85em }
