select { width: auto }
.groups { font: 0.95rem var(--font-sans) }
.groups :global(input) { width: 3rem; min-width: 3rem; flex-basis: 3rem }
