.players { gap: 0; margin-top: 0.8rem }
.players > :global(li) { margin: 0; padding: 0.15rem 0; border: 0; box-shadow: none }
.player { display: grid; flex: 1; grid-template-columns: minmax(0, 1fr) minmax(0, 9.5rem) auto; gap: 0.4rem }
input { border-inline-start: 5px solid var(--family) }
footer { display: flex; justify-content: space-between; margin-top: 1rem }
