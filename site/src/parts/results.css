.strip { display: flex; flex-wrap: wrap; gap: 0.2rem 0.6rem; align-items: center }
.summary { margin-inline-start: auto; color: var(--cue); font-weight: 600 }
.trouble { color: var(--trouble); font-size: inherit; font-weight: 600 }
.flagged { color: var(--flag); font-size: inherit; font-weight: 600 }
.results { margin: 0; padding: 0 }
