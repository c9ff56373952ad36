.picker { display: grid; gap: 0.9rem; max-width: none }
fieldset { border: 0; padding: 0; margin: 0; min-width: 0; display: block }
legend { font: 600 1.2rem var(--font-heading); padding: 0; margin-bottom: 0.8rem }

.choices { display: grid; grid-template-columns: repeat(3, minmax(0, 1fr)); gap: 0.7rem }

label {
  position: relative;
  display: grid;
  grid-template: auto 1fr / minmax(0, 1fr);
  align-items: start;
  gap: 0;
  overflow: hidden;
  border: 1px solid var(--rule);
  border-radius: var(--radius);
  background: var(--card);
  cursor: pointer;
  transition: translate 0.15s, box-shadow 0.15s;
}

label :global(.stroke) { aspect-ratio: 1.8 }
label:hover { translate: 0 -2px; box-shadow: 0 4px 12px #0002 }
label:has(:checked) { border-color: var(--primary-text); box-shadow: 0 0 0 2px var(--primary-text) }
label:has(:checked) b { color: var(--primary-text) }
label:has(:focus-visible) { outline: 2px solid var(--ring); outline-offset: 4px }
label span { display: grid; padding: 0.35rem 0.6rem 0.45rem; line-height: 1.3 }
label b { font: 600 1rem var(--font-heading) }
label small { font-size: 0.76rem; font-weight: 400; color: var(--muted-foreground) }

/* The whole card is the radio button. */
input { position: absolute; inset: 0; z-index: 1; width: 100%; height: 100%; margin: 0; opacity: 0; cursor: pointer }

.decision { display: flex; align-items: center; justify-content: space-between; gap: 1rem }
.decision p { margin: 0; font-size: 0.9rem; color: var(--muted-foreground) }
.decision button { flex: none }

@media (max-width: 40rem) {
  .choices { gap: 0.45rem }
  label :global(.stroke) { aspect-ratio: 1.4 }
  label small { display: none }
}
