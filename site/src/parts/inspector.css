.inspector { display: grid; grid-template-columns: minmax(0, 1fr); gap: 0.4rem; padding: 0.7rem 0.8rem; border: 1px solid var(--border); border-radius: var(--radius); background: var(--card); overflow-wrap: anywhere }
header { display: flex; align-items: start }
h3 { flex: 1; margin: 0; font-size: 1.05rem }
small { display: block; color: var(--muted-foreground); font-size: 0.85rem; font-weight: 400; line-height: 1.25 }
p { margin: 0 }
.verdict { font: 700 1.05rem/1.3 var(--font-music) }
.run-up { color: var(--muted-foreground); font-size: 0.88rem }
.cued { color: var(--cue) }
.missing { color: var(--trouble) }
.by-hand { display: flex; flex-wrap: wrap; gap: 0.35rem; align-items: center; outline: none }

.steps { margin: 0; padding: 0.5rem 0 0 1.2rem; border-top: 1px solid var(--border); color: var(--muted-foreground); font-size: 0.88rem }
