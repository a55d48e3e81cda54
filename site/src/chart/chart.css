.chart {
  --lane: 22px;
  --names: 6rem;
  --hairline: color-mix(in oklab, var(--foreground) 8%, transparent);
  position: relative;
  display: flex;
  overflow-x: auto;
  scroll-padding-inline: calc(var(--names) + 5rem) 2rem;
  border: 1px solid var(--border);
  border-radius: var(--radius);
  background: var(--card);
  user-select: none;
}
.chart:has(#grid:focus-visible) { outline: 2px solid var(--ring) }

.names { position: sticky; left: 0; z-index: 2; flex: none; min-width: 6rem; max-width: var(--names); padding-top: calc(var(--ruler) * var(--lane)); background: var(--card) }
.names button {
  display: block;
  width: 100%;
  height: var(--lane);
  min-height: 0;
  padding: 0 8px;
  overflow: hidden;
  border-inline-start: 4px solid var(--family);
  border-radius: 0;
  font-size: 13px;
  text-align: start;
  text-overflow: ellipsis;
  white-space: nowrap;
}
.names button[aria-pressed="true"] { background: color-mix(in oklab, var(--family) 18%, var(--card)); font-weight: 700 }

/* Each name has room to be bold, so that the grid doesn't shift under the pointer. */
.names button::after { content: attr(data-name) / ""; display: block; height: 0; visibility: hidden; font-weight: 700 }

#grid { position: relative; flex: 1 0 calc(var(--bars) * var(--narrowest)); cursor: cell; outline: none }
.landmark-line { inset-block: var(--lane) 0; border-inline-start: 1px solid color-mix(in oklab, var(--foreground) 45%, transparent) }
.outline { z-index: 1; top: calc((var(--ruler) + var(--row)) * var(--lane)); height: calc(var(--rows, 1) * var(--lane)); border-radius: 3px; pointer-events: none }
.selected { border: 2px solid var(--foreground); background: color-mix(in oklab, var(--foreground) 8%, transparent) }
.heard { border: 2px solid var(--cue); box-shadow: 0 0 7px var(--cue) }

@media (width >= 960px) {
  .chart { --names: 12rem }
}

@media (pointer: coarse) {
  .chart { --lane: 28px }
}
