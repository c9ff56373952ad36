p { margin: 0 }
.fields { display: grid; grid-template-columns: repeat(2, minmax(0, 1fr)); gap: 0.6rem 1rem; align-items: end }
.fields label { font-size: 0.9rem }
.from-start { grid-area: 2 / 1 / auto / -1; display: grid; gap: 0.1rem }
.recipe { padding: 1rem 1.2rem; border: 3px double var(--gold); background: var(--card) }
.dose { font: 1.3rem var(--font-heading) }
.dose b { font-size: 1.9rem; color: var(--primary-text) }
