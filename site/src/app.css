.app { display: flex; flex-direction: column; height: 100dvh }
.app > header { display: flex; align-items: center; gap: 0.5rem; padding: 0.5rem 1rem; border-bottom: 1px solid var(--border) }
h1 { margin: 0; font-size: 1.2rem }
main { flex: 1; min-height: 0 }
.writing { display: flex; flex-direction: column; height: 100% }
