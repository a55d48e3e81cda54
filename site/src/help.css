dl { display: grid; grid-template-columns: 1fr auto; gap: 0.5rem 1rem; align-items: center; margin: 0; padding-top: 0.8rem; border-top: 1px solid var(--border) }
dt, dd { margin: 0 }
