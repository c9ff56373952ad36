.stroke { display: block; width: 100%; height: auto; background: var(--sheet); stroke-linejoin: round }

/* The outline gives a line some body where the nib moves along its own edge. */
.ink { fill: var(--soot); stroke: var(--soot); stroke-width: 1.2 }
.wash { fill: #aaa291; stroke: #aaa291; stroke-width: 0.5 }
.tideline { fill: none; stroke: #857c6c; stroke-width: 1.8 }
.halo { fill: none; stroke: var(--soot); stroke-width: 6; opacity: 0.4; filter: blur(2.4px) }
.fiber { fill: none; stroke: var(--soot); stroke-width: 0.5; opacity: 0.75 }
.bare { fill: var(--sheet) }
.crust { fill: #322b25 }
.gloss { fill: #fff; opacity: 0.6 }
[data-look="beaded"] .halo { stroke-width: 12; opacity: 0.1 }
