section { display: grid; grid-template-columns: minmax(0, 1fr); gap: 0.7rem; padding: 0.8rem 1rem 1.5rem }
h2 { flex: 1 }
.heading p { flex-basis: 100% }
.rules { display: grid; grid-template-columns: minmax(0, 1fr); gap: 0.6rem }

/* A card's drag handle sits in its heading, so that the clauses get the card's whole width. */
.rules > :global(li) { position: relative; display: block; margin: 0; padding: 0; border: 1px solid var(--border); border-radius: var(--radius); background: var(--card) }
.rules > :global(li > button) { position: absolute; top: 0.5rem; left: 0.2rem }

.rule { padding: 0.5rem 0.8rem 0.7rem }
.rule header { display: flex; gap: 0.5rem; align-items: center; min-height: 2rem; padding-inline-start: 1.4rem }
h3 { flex: 1; margin: 0; font-size: 1rem; overflow-wrap: anywhere }
.sentence { margin: 0.2rem 0 0; font: 1.02rem/1.35 var(--font-music); overflow-wrap: anywhere }
.off h3, .off .sentence { color: var(--muted-foreground) }
.open .sentence { margin-top: 0.7rem; padding-top: 0.6rem; border-top: 1px solid var(--border); font-style: italic }
footer { display: flex; gap: 0.3rem; margin-top: 0.5rem }
