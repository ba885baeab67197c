.page { max-width: 1480px; margin-inline: auto; padding: 0 20px 48px }

.masthead { display: flex; flex-wrap: wrap; align-items: center; gap: 4px 24px; padding-block: 4px }
.masthead h1 { margin: 0; font-size: 1.7rem; letter-spacing: -0.01em }
.masthead :global([role="tablist"]) { margin: 0; border: 0; box-shadow: none }

.readings {
  display: grid;
  grid-template-columns: minmax(0, 1fr) var(--gutter-width) minmax(0, 1fr);
}

.history { display: flex; gap: 2px }
.code-link { margin-left: auto }

.desk {
  display: grid;
  grid-template: "workspace side" / minmax(0, 1fr) 300px;
  align-items: start;
  column-gap: 20px;
  padding: 0;
}

/* The scoreboard stays in sight, and the cards scroll under it. */
.scoreboard {
  grid-area: side;
  position: sticky;
  top: 0;
  z-index: 1;
  margin-inline: -2px;
  padding: 8px 2px;
  background: var(--paper);
}

.workspace { grid-area: workspace }
.why { grid-area: side; margin-top: 102px }
.intro { margin: 0 0 4px; color: var(--muted-foreground) }
.intro b { color: var(--foreground); font-weight: 600 }

@media (width < 1220px) {
  .desk { display: block }
  .scoreboard { position: static }
  .why { margin-top: 0 }
}

@media (width < 880px) {
  .page { padding-inline: 8px }
  .masthead { column-gap: 12px }
  .masthead :global([role="tablist"]) { order: 1; width: 100% }
  .readings { grid-template-columns: minmax(0, 1fr); gap: 14px }
}
