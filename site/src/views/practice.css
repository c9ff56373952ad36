.written { display: grid; gap: 0.5rem; margin: 0 }
.paper { background: var(--sheet); box-shadow: 0 2px 8px #0003; rotate: -0.8deg }
figcaption { margin: 0; font: italic 0.95rem var(--font-heading); text-align: center }

/* The script runs from right to left, and so does the pen. */
.paper :global(.stroke) { height: var(--stroke-height, 12rem); animation: write 0.9s ease-in-out }
@keyframes write { from { clip-path: inset(0 0 0 80%) } to { clip-path: inset(0) } }

.disclosure { display: flex; flex-wrap: wrap; align-items: center; gap: 0.7rem 1.5rem; padding: 0.8rem 1.1rem; border: 1px dashed var(--gold); border-radius: var(--radius) }
.disclosure p { flex: 1 1 18rem; margin: 0 }
