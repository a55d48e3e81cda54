.app { display: flex; flex-direction: column; min-height: 100dvh; background: var(--desk) }
.workspace { display: grid; grid-template-columns: minmax(0, 1fr); gap: 0.5rem; padding: 0.6rem 1rem 1.5rem }
section { display: grid; grid-template-columns: minmax(0, 1fr); gap: 0.45rem }
main { outline: none }
.paned { height: 100dvh }
.paned main { flex: 1; min-height: 0 }

@media print {
  .app { display: block; height: auto; min-height: 0; background: none }
  .app > :global(:not(.printout)) { display: none !important }
}
