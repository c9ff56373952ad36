.chart { --label: 7.5rem; --figures: 8.5rem; --from: #8d7f66; --to: #a9d3e2 }
.chart[data-additive="stock"] { --from: #cdbf9f; --to: var(--stock) }
h4 { margin: 0; font: italic 1rem var(--font-heading) }

ol { display: grid; gap: 0.55rem; margin: 0; padding: 0; list-style: none; print-color-adjust: exact }
li { display: grid; grid-template-columns: var(--label) minmax(0, 1fr) var(--figures); align-items: center; margin: 0; font-size: 0.9rem }
li small { grid-column: 1 / -1 }
.mix { text-align: end; font-variant-numeric: tabular-nums }

.track { position: relative; height: 1.1rem; background: linear-gradient(var(--rule), var(--rule)) center / 100% 2px no-repeat }
.track span { position: absolute; top: 0; height: 100% }
.open { border-radius: 3px; background: linear-gradient(90deg, var(--from), var(--to)); animation: settle 0.6s ease-out }
.nokta { width: 1.1rem; translate: -50%; rotate: 42deg; scale: 0.85; background: var(--foreground); outline: 2px solid var(--background) }

.planned { color: var(--primary-text) }
.planned .nokta { background: var(--primary-text) }
.clean { color: var(--success) }
.clean .nokta { background: var(--success) }

.scale { display: flex; justify-content: space-between; margin: -0.5rem var(--figures) 0 var(--label); font-size: 0.78rem; color: var(--muted-foreground) }

@keyframes settle { from { left: 0; width: 100%; opacity: 0 } }

@media (max-width: 40rem) {
  li { grid-template-columns: 1fr auto; row-gap: 0.2rem }
  .track { grid-area: 2 / 1 / 3 / 3 }
  .scale { margin-inline: 0 }
}
