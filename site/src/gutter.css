.gutter { display: flex; flex-direction: column }
p { margin: 0; font-weight: 700; line-height: var(--heading-height); text-align: center }
.heading { color: var(--muted-foreground); font-size: 12px }
.total { margin-top: auto; color: var(--dispute); font-size: 1.05rem }

path { fill: var(--rule); opacity: 0.55; transition: d 0.2s }
path.selected { fill: var(--mine); opacity: 0.25 }
path.costly { fill: var(--dispute); opacity: 0.28 }

.charge { transform: translateX(7px) }
rect { fill: var(--sheet); stroke: var(--rule) }
text { fill: var(--muted-foreground); font-size: 12px; font-weight: 700; text-anchor: middle }
.costly rect { fill: var(--dispute); stroke: none }
.costly text { fill: var(--sheet) }

@media (prefers-reduced-motion) { path { transition: none } }
@media (width < 880px) { .gutter { display: none } }
