.cue-sheet { padding: 0.7rem; border: 1px solid var(--border); border-radius: var(--radius); background: var(--background) }
