.sheet {
  padding: 1rem 1.4rem;
  border-radius: 3px;
  background: #fffdf6;
  color: #211d18;
  font-family: var(--font-music);
  box-shadow: 0 1px 2px #0003, 0 6px 18px #0001;
}
header { display: flex; flex-wrap: wrap; gap: 0 1rem; align-items: baseline; justify-content: space-between; overflow-wrap: anywhere }
h3 { margin: 0; font: 700 1.4rem var(--font-music) }
header p { margin: 0; font-size: 1.05rem; font-style: italic }
.tally { margin-top: 0.6rem; text-align: end; font-size: 0.95rem }

/* Each line of music is justified, as an engraver's is. The filler takes up the last line's slack. */
.systems { display: flex; flex-wrap: wrap; row-gap: 0.55rem; margin-top: 0.5rem }
.systems::after { content: ""; flex: 100 }
.measure { align-content: end; flex: 1 0 auto; min-width: 54px; max-width: 100%; cursor: pointer; user-select: none; break-inside: avoid }
.measure.long { min-width: 76px }
.measure:hover { background: #f0c67422 }
#current-measure { background: #f0c67455 }

/* A measure is as wide as its words. If they need more than a whole line, they take several. */
.landmarks, .above, .below { display: flex; gap: 0 5px; align-items: center; text-align: start; white-space: nowrap; line-height: 1.1 }
.landmarks { flex-wrap: wrap; min-height: 21px }
.above { min-height: 18px }
.below { height: 20px; break-inside: avoid }
.above, .barred, .below { break-before: avoid }
.mark, .tempo, .source { white-space: normal; overflow-wrap: anywhere }
.tempo { padding-inline-end: 6px }
.count { margin-inline: auto; font-size: 1.15rem; font-weight: 700; line-height: 18px }
.count:has(+ .pause) { margin-inline-end: 0 }
.pause { margin-inline-end: auto; font-size: 0.9rem; font-weight: 700 }
.play { padding-inline: 5px; font-size: 0.9rem; font-weight: 700 }
.source { padding-inline: 5px; color: var(--cue); font-size: 0.9rem; font-style: italic; font-weight: 700 }
.dynamic { padding-inline-start: 5px; font-size: 1rem }
.numbers { margin-inline: auto 3px; color: #756d62; font: 0.62rem var(--font-sans) }

.barred { display: block; position: relative; border-inline-end: 1px solid }
.double::after, .final::after { content: ""; position: absolute; inset: 0 2px 0 auto; border-inline-end: 1px solid }
.final { border-inline-end-width: 4px }

/* A browser repeats a table's head on every page, and leaves room for it. */
@media print {
  .sheet { display: table; width: 100%; table-layout: fixed }
  .running-head { display: table-header-group; break-inside: avoid }
  header { padding-bottom: 0.5rem }
  .systems { margin-top: 0 }
}
