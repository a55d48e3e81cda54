.signposts { display: grid; grid-template-columns: minmax(0, 1fr); gap: 0.4rem; padding-bottom: 0.5rem; border-bottom: 2px solid var(--border); outline: none }
.signposts:not(:has(*)) { display: none }
.signposts > button { justify-self: start }
p { margin: 0 }
.placed { color: var(--cue); font: 700 1.05rem/1.3 var(--font-music) }
.why { color: var(--muted-foreground); font-size: 0.88rem }
.too-long { color: var(--flag) }
.waiting { color: var(--trouble) }
.controls { display: flex; flex-wrap: wrap; gap: 0.6rem; align-items: center }
select { width: auto }
