.bench { display: grid; grid-template-columns: repeat(3, minmax(0, 1fr)); gap: 0.5rem; margin: 0; padding: 0; list-style: none }
li { display: grid; align-content: start; margin: 0; padding: 0.5rem 0.2rem; text-align: center; border: 1px solid transparent; border-radius: var(--radius) }
small { margin-top: 0.3rem; font-size: 0.7rem; letter-spacing: 0.06em; text-transform: uppercase; color: var(--muted-foreground) }
b { font-size: 0.85rem; font-weight: 600; line-height: 1.3 }

.changed { border-color: var(--primary-text); background: var(--card) }
.changed small { color: var(--primary-text); font-weight: 600 }
