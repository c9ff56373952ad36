hgroup { max-width: 46rem }
section { break-inside: avoid }

/* Strokes are mounted as finished calligraphy is, inside a ruled gold line. */
.mount { display: flex; flex-wrap: wrap; gap: 0.6rem; padding: 1.1rem; background: #1d3450; color: #f3e6c8; outline: 1px solid #cfa94e; outline-offset: -0.45rem; print-color-adjust: exact }
.mount p { flex: 1 0 100%; margin: 0; font: italic 0.95rem var(--font-heading); text-align: center }
figure { display: block; flex: 1 1 0; min-width: 0; margin: 0 }
figcaption { display: grid; margin: 0; padding: 0 0.4rem 0.6rem; background: var(--sheet); color: var(--soot); font-size: 0.82rem; text-align: center }
figcaption b { font: 600 1rem var(--font-heading) }
