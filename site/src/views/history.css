.outcome { display: inline-flex; align-items: center; gap: 0.7rem; vertical-align: middle }
.thumbnail { width: 3.6rem; overflow: hidden; border-radius: 3px }
mark { padding: 0.1rem 0.4rem; margin-inline: -0.4rem; border-radius: 4px; background: var(--selected); color: var(--primary-text); font-weight: 600 }

.correction { --stroke-height: 7rem; width: min(40rem, 100% - 1rem); max-width: none }
.correction .aside, .correction :global(.written) { margin-block: 0.5rem 1rem }
