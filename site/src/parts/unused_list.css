.unused { font-size: inherit; font-weight: 600 }
ul { max-height: 18rem; margin: 0; padding: 0; overflow-y: auto; list-style: none }
li { display: flex; gap: 0.6rem; align-items: center; justify-content: space-between; padding: 0.25rem; overflow-wrap: anywhere }
li > button { flex: none }
small { display: block; color: var(--muted-foreground) }
