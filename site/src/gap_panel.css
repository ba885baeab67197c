aside { outline: none }

.scores { display: grid; grid-template-columns: repeat(2, minmax(0, 1fr)); gap: 10px; margin: 0 }
.scores > div { padding: 10px 14px 8px; border-radius: 10px; color: var(--sheet) }
.score-mine { background: var(--mine) }
.score-theirs { background: var(--theirs) }

dt {
  overflow: hidden;
  color: inherit;
  font-size: 12px;
  font-weight: 700;
  letter-spacing: 0.06em;
  text-overflow: ellipsis;
  text-transform: uppercase;
  white-space: nowrap;
}

dd {
  margin: 0;
  font-size: 52px;
  font-weight: 700;
  font-variant-numeric: tabular-nums;
  line-height: 1.1;
}

h2 { margin: 14px 0 10px; font: 700 1.25rem/1.25 var(--font-heading) }
ol { display: grid; grid-template-columns: minmax(0, 1fr); gap: 10px; margin: 0; padding: 0; list-style: none }
.hint { margin: 10px 0 0; color: var(--muted-foreground); font-size: 12.5px }

.gap-card {
  margin: 0;
  padding: 10px 12px;
  border-radius: 10px;
  box-shadow: 0 0 0 1px var(--rule);
  font-size: 13px;
}

.gap-card.costly { background: var(--sheet) }
.gap-card:hover { box-shadow: 0 0 0 1px var(--dispute) }
h3 { display: flex; align-items: center; gap: 8px; margin: 0; font-size: 15px }
.title { flex: 1 }
.amount { color: var(--muted-foreground); font-size: 18px }
.costly .amount { color: var(--dispute) }
.gap-card p { margin: 4px 0 8px }

.credit {
  display: flex;
  justify-content: space-between;
  gap: 12px;
  padding-block: 4px;
  border-top: 1px solid var(--rule);
}

footer { display: flex; gap: 6px; margin-top: 6px }

footer button:first-child {
  flex: 0 1 auto;
  min-width: 0;
  height: auto;
  padding-block: 4px;
  overflow-wrap: anywhere;
  white-space: normal;
}

.jump { display: none; margin-block: 8px; font-weight: 600 }

/* On a narrower screen the cards are below the outlines, so the scoreboard links to them. */
@media (width < 1220px) {
  .jump { display: block }
  dd { font-size: 36px }
  ol { grid-template-columns: repeat(auto-fill, minmax(280px, 1fr)); align-items: start }
}

@media (880px <= width < 1220px) {
  .scores { flex: 0 0 52%; grid-template-columns: minmax(130px, auto) minmax(0, auto) }
  .scores > div { display: flex; align-items: center; gap: 10px; padding: 4px 14px }
  dt { flex: auto }
  dd { font-size: 32px }
  .jump { min-width: 0; margin: 0; line-height: 1.3 }
}
