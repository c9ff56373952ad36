.tally { display: grid; grid-template-columns: auto minmax(0, 1fr) auto; gap: 0.5rem 0.8rem; align-items: center; margin: 0; padding: 0.7rem 0.9rem; border-radius: var(--radius); background: var(--sheet); color: var(--soot) }
.tally div { display: contents; --drop: var(--soot) }
.tally [data-liquid="water"] { --drop: var(--water) }
.tally [data-liquid="stock"] { --drop: var(--stock) }

dt { font-size: 0.85rem; color: inherit; text-transform: capitalize }
dd { margin: 0 }
.sum { font-size: 0.9rem; text-align: end; font-variant-numeric: tabular-nums }

.drops { display: flex; flex-wrap: wrap; gap: 0.6rem 1.15rem }
.drops span { display: flex; gap: 0.4rem }
i { width: 0.66rem; height: 0.66rem; border-radius: 0 50% 50%; rotate: 45deg; background: var(--drop); print-color-adjust: exact }
.new { box-shadow: 0 0 0 1px var(--sheet), 0 0 0 2px #b23a1e; animation: fall 0.35s ease-in backwards }

@keyframes fall { from { translate: 0 -1rem; opacity: 0 } }
