.stand { display: flex; flex-wrap: wrap; gap: 0.7rem; align-items: start }
.stand > :global(.sheet) { flex: 100 1 26rem; min-width: 0 }
.stand > :global(.inspector) { position: sticky; top: 0.5rem; flex: 1 1 19rem }
