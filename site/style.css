@import "stet/look";

@palette { color: #1f5f8b; gray: warm }

:root {
  --font-size: 14px;
  --spacing: 3.5px;
  --radius: 6px;
  --font-music: "Iowan Old Style", "Palatino Linotype", Palatino, "Times New Roman", serif;
  --cue: light-dark(#14609c, #82c2f5);
  --trouble: light-dark(#b3261e, #ff9088);
  --flag: light-dark(#9a4a00, #ffb366);
  --desk: light-dark(#efeae0, #1b1917);
}

/* These are written the same way in the chart and in the parts. */
.mark { padding: 0 4px; border: 1.5px solid; font: 700 0.85rem/1.15 var(--font-music) }
.tempo { font: 700 0.85rem var(--font-music) }
.dynamic { font-family: var(--font-music); font-style: italic; font-weight: 700 }

.family-voices { --family: light-dark(#9c2760, #f08fbd) }
.family-woodwinds { --family: light-dark(#1f6b3d, #7fd19c) }
.family-brass { --family: light-dark(#8f5600, #efb750) }
.family-percussion { --family: light-dark(#4a525c, #b3bcc8) }
.family-rhythm { --family: light-dark(#54409e, #b7a6f7) }
.family-strings { --family: light-dark(#99381b, #f29e7f) }

.heading { display: flex; flex-wrap: wrap; gap: 0.1rem 0.6rem; align-items: center }
.heading h2 { margin: 0; font: 700 1.25rem var(--font-music) }
.heading p { margin: 0 auto 0 0; color: var(--muted-foreground) }
input.short { width: 3.2rem; padding-inline: 0.2rem; text-align: center }

/* The louder a line is, the more of its family's color it gets. */
.level { background: color-mix(in oklab, var(--family) var(--strength, 0%), var(--card)) }
.level-pp { --strength: 13% }
.level-p { --strength: 25% }
.level-mp { --strength: 39% }
.level-mf { --strength: 54% }
.level-f { --strength: 84%; color: var(--card) }
.level-ff { --strength: 100%; color: var(--card) }

@page { margin: 16mm }
