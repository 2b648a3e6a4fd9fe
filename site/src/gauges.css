.takings { display: flex; flex-wrap: wrap; gap: 0.4rem; margin-right: auto }

.gauge {
  display: flex;
  gap: 0.4rem;
  align-items: center;
  height: 2.5rem;
  padding: 0 0.8rem;
  border-radius: 2rem;
  background: #14243ad0;
  font-size: 1.15rem;
  font-variant-numeric: tabular-nums;
  font-weight: 700;
  pointer-events: none;
  white-space: nowrap;
}

.coins { color: var(--gold); font-size: 1.4rem }
.streak { background: #ffe9b5 linear-gradient(#ffb92e, #ffb92e) no-repeat; color: var(--ink) }
.is-late { background: #cf3b31 }
.tide { position: absolute; bottom: 0.6rem; left: 0.75rem; height: 1.8rem; font-size: 0.85rem }

@media (max-width: 600px), (max-height: 560px) {
  /* The takings keep to one low row, since the pay of the Lighthouse and Marigold rises close under it. */
  .takings { flex-wrap: nowrap; align-self: start }
  .coins, .streak, .clock { height: 1.8rem; margin: 0; font-size: 0.95rem }
  .coins { font-size: 1.15rem }
  .clock { position: absolute; top: 2.9rem; right: 0 }
  .tide { bottom: 0.15rem; left: 0.4rem; height: 1.25rem; font-size: 0.72rem }

  /* The title's harbor is so small that names reach its foot, but it has no takings in this corner. */
  .tide.on-title { top: 0.5rem; bottom: auto }
}
