.editor { display: grid; grid-template-columns: minmax(0, 1fr); gap: 0.25rem }
header { display: flex; align-items: center; justify-content: space-between; margin-top: 0.2rem }
h4 { margin: 0.4rem 0 0; color: var(--cue); font-size: 0.76rem; font-weight: 700; letter-spacing: 0.06em; text-transform: uppercase }
header h4 { margin: 0 }
ul { display: grid; gap: 0.25rem; margin: 0; padding: 0; list-style: none; outline: none }
li { display: flex; align-items: center; padding: 0.25rem 0.1rem 0.25rem 0.55rem; border-radius: var(--radius); background: var(--muted) }
.phrase { flex: 1; min-width: 0 }
.phrase, label { font: 1.02rem/1.4 var(--font-music) }
.phrase > :global(:is(em, input, select)) { display: inline-block; margin-inline: 0.3rem }
.phrase > em, .editor > .phrase > :first-child { margin-inline-start: 0 }
.signposting { display: grid; gap: 0.25rem; outline: none }
