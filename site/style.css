@import "stet/look";

/* Vermilion is the color that a master corrects an exercise in. */
@palette { color: #b23a1e; gray: warm }

:root {
  --font-heading: "Iowan Old Style", "Palatino Linotype", Palatino, Georgia, "Liberation Serif", serif;
  --font-size: 16px;
  --radius: 6px;
  --gold: light-dark(#a9822f, #b99748);
  --secondary: light-dark(#f4ecd9, #2f2921);
  --rule: light-dark(#dfd2b6, #453c30);
  --background: light-dark(#faf5e9, #191613);

  /* Ink and paper keep their colors in the dark, so that a stroke still looks like the real one. */
  --sheet: #f3e6c8;
  --soot: #17120e;
  --water: #5fa8c4;
  --stock: #7a3d14;
}

main, .desk { display: grid; grid-template-columns: minmax(0, 1fr); gap: 1.6rem }
main { max-width: 74rem; margin: 0 auto; padding: 1.1rem clamp(1rem, 4vw, 2.5rem) 4rem }
h1, h2, h3 { font-family: var(--font-heading); letter-spacing: 0; font-weight: 600 }
h1 { font-size: 1.7rem }
h2 { font-size: clamp(1.7rem, 3.4vw, 2.2rem); line-height: 1.12; scroll-margin-top: 8rem }
h2:focus { outline: none }
h3 { font-size: 1.3rem }

.ebru { height: 1.6rem; background: #1a3350 url(./ebru.svg); border-bottom: 2px solid var(--gold) }
.masthead { display: flex; flex-wrap: wrap; align-items: center; gap: 0.4rem 1.6rem; padding-bottom: 0.9rem; border-bottom: 3px double var(--gold) }
.masthead hgroup { margin-inline-end: auto }
.masthead [role="tablist"] { margin: 0; border: 0; box-shadow: none }
[role="tabpanel"] { margin: 0; padding: 0 }
.masthead p { margin: 0; font-size: 0.9rem }
@media (max-width: 40rem) { .masthead hgroup { width: 100% } .masthead > button { order: 1; margin-inline-start: auto } }

/* Two facing pages, which follow one another on a narrow screen. */
.spread { display: grid; grid-template-columns: minmax(0, 5fr) minmax(0, 6fr); gap: 1.8rem 3.2rem; align-items: start }
@media (max-width: 56rem) { .spread { grid-template-columns: minmax(0, 1fr) } }

/* The parts below the trial, each under its own rule. */
.part { padding-top: 1.4rem; border-top: 1px solid var(--rule) }
.part header { display: flex; flex-wrap: wrap; align-items: baseline; justify-content: space-between; gap: 0.2rem 1rem; margin: 0 }
.part header p { margin: 0; font-size: 0.9rem }

.eyebrow { margin: 0 0 0.3rem; font-size: 0.78rem; font-weight: 600; letter-spacing: 0.07em; text-transform: uppercase; color: var(--primary-text) }
.reason { margin-top: 0.5rem; font-size: 1rem }
.aside { margin: 0; padding-inline-start: 0.9rem; border-inline-start: 2px solid var(--gold); font-size: 0.9rem; color: var(--muted-foreground) }

/* Each task is numbered on a nokta, the rhombic dot that letters are measured in. */
.tasks { display: grid; gap: 0.6rem; margin: 0; padding: 0; list-style: none; counter-reset: task }
.tasks li { position: relative; margin: 0; padding-inline-start: 2.3rem; counter-increment: task }
.tasks li::before {
  content: counter(task);
  position: absolute;
  inset: -0.1rem auto auto 0;
  width: 1.7rem;
  font: 600 0.8rem/1.7rem var(--font-sans);
  text-align: center;
  color: var(--background);
  background: var(--foreground);
  clip-path: polygon(54% 0, 100% 46%, 46% 100%, 0 54%);
}

@media print { button, .picker { display: none !important } }
@media (prefers-reduced-motion: reduce) { * { animation: none !important; transition: none !important } }
