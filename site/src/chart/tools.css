.tools { display: flex; flex-wrap: wrap; gap: 0.4rem 1rem; align-items: center }
.tools > :global(.group) { display: flex; gap: 0.35rem; align-items: center; white-space: nowrap }
.selected-players { width: 5.6rem; overflow: hidden; text-overflow: ellipsis }
.segmented { box-shadow: 0 0 0 1px var(--input) }
.segmented button { color: var(--foreground); min-width: 2.3rem }
.segmented .dynamic { font-size: 1rem }
hr { margin: 0 }
