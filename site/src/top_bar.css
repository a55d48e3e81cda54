header { display: flex; flex-wrap: wrap; gap: 0.3rem 1rem; align-items: center; padding: 0.45rem 1rem; background: #221d1f; color: var(--foreground) }
h1 { display: flex; gap: 0.4rem; align-items: center; margin: 0; color: #f0c674; font: 700 1.3rem var(--font-music) }
input { flex: 1 1 14rem; width: auto; max-width: 32rem; border-color: transparent; background: none; box-shadow: none; font: italic 1.1rem var(--font-music) }
input:hover { border-color: var(--border) }
.buttons { display: flex; gap: 0.3rem; margin-inline-start: auto }

@media (width < 600px) {
  .buttons { flex: 1 0 100%; flex-wrap: wrap; gap: 0; justify-content: space-between }
  .buttons :global(.ghost:not(.icon)) { flex: 1; padding-inline: 0.15rem }
  .buttons :global(.ghost:not(.icon) svg) { display: none }
  input { padding-inline: 0; font-size: 1rem }
}
