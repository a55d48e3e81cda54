.candidates { margin: 0; padding: 0; list-style: none }
.candidates li { display: flex; gap: 1px; align-items: center; padding-block: 0.35rem; border-top: 1px solid var(--border) }
.candidates div { flex: 1; padding-inline-end: 0.3rem; line-height: 1.25 }
.candidates button { width: 2.8rem; margin-inline-start: 0.4rem; padding-inline: 0 }
.level { flex: none; width: 18px; height: 20px; font-size: 11px; line-height: 20px; text-align: center }
.level-rest { box-shadow: inset 0 0 0 1px var(--border) }
small { display: block; color: var(--muted-foreground); font-size: 0.85rem; font-weight: 400; line-height: 1.25 }
