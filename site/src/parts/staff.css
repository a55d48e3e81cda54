.staff { display: block; width: 100%; height: 33px; fill: currentColor; contain: inline-size }
.staff svg { overflow: visible }
.lines { stroke: #8d857a; fill: none }
.cue-note { fill: var(--cue) }
