.shelf { display: flex; gap: 2px }
.current { color: var(--foreground); box-shadow: inset 0 -2px var(--foreground); border-radius: 0 }

.entry { max-width: min(24rem, 75vw); overflow-wrap: anywhere; white-space: normal }
small:not(.danger), p { color: var(--muted-foreground) }
p { margin: 6px 10px }
