.beam { --suede: #d9ad72; display: block; width: 100% }
.suede { fill: var(--suede) }
.legs { stroke: var(--rule); stroke-width: 4; stroke-linecap: round }
.mat { fill: var(--rule) }
text { fill: currentColor; font-size: 11px; font-weight: 700; text-anchor: middle }

.arcs-mine { color: var(--mine) }
.arcs-theirs { color: var(--theirs) }
.arc { fill: none; stroke: currentColor; stroke-width: 2.5; stroke-linecap: round }
.arc.broken { stroke-dasharray: 0.5 6 }

/* In a crowd the lines are finer, and those of the selected skills stand out. */
.crowded .arcs-theirs .arc { stroke-width: 1.6 }
.crowded .arcs-theirs .arc.broken { stroke-dasharray: 1 3.5 }
.crowded .arcs-theirs .arc.selected { stroke-width: 3 }

/* A label that's on its arc clears the line behind it. */
.arcs-theirs text { stroke: var(--paper); stroke-width: 5; stroke-linejoin: round; paint-order: stroke }

.figure { color: var(--foreground); cursor: pointer; transition: translate 0.25s }
.figure.costly { color: var(--dispute) }

.figure path {
  fill: none;
  stroke: currentColor;
  stroke-width: 4;
  stroke-linecap: round;
  stroke-linejoin: round;
}

.figure circle { fill: currentColor }
.figure.faint :is(path, circle) { opacity: 0.25 }

.figure text { fill: #4d3310; font-size: 10px }
.figure text.over-mat { fill: var(--foreground) }

.figure rect { fill: var(--mine); opacity: 0 }
.figure:hover rect { opacity: 0.06 }
.figure.selected rect { opacity: 0.12 }

/* Her twins trade numbers when her colleague's pass each other, and mustn't seem to move. */
.still .figure { transition: none }

@media (prefers-reduced-motion) { .figure { transition: none } }

/* On a phone these words would be too small to read, and the outlines have them all. */
@media (width < 600px) { text { display: none } }
