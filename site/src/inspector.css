.inspector {
  flex: none;
  display: flex;
  align-items: center;
  gap: 0.75rem;
  min-height: 3.25rem;
  padding: 0.4rem 7.5rem 0.4rem 1rem;
  border-top: 1px solid var(--border);
  background: var(--background);
  --swatch: 2rem;
}

p { margin: 0 }
.where { font-size: 0.85em }

@media (max-width: 48rem) {
  .inspector { min-height: 4.25rem; font-size: 0.75rem; line-height: 1.25; --swatch: 1.25rem }
}
