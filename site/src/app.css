.page { max-width: 1480px; margin-inline: auto; padding: 0 20px 48px; overflow-wrap: break-word }

.masthead { display: flex; flex-wrap: wrap; align-items: center; gap: 4px 16px; padding-block: 4px }
.masthead h1 { margin: 0; font-size: 1.7rem; letter-spacing: -0.01em }
.masthead :global([role="tablist"]) { margin: 0; border: 0; box-shadow: none }

.readings {
  display: grid;
  grid-template-columns: minmax(0, 1fr) var(--gutter-width) minmax(0, 1fr);
}

.history { display: flex; align-items: center; gap: 2px; margin-left: auto }
.code-link { margin-right: 12px; white-space: nowrap }

.desk {
  display: grid;
  grid-template: "workspace side" / minmax(0, 1fr) 300px;
  align-items: start;
  column-gap: 20px;
  padding: 0;
}

/* The scoreboard stays in sight, and the cards scroll under it. */
.scoreboard {
  grid-area: side;
  position: sticky;
  top: 0;
  z-index: 1;
  margin-inline: -2px;
  padding: 8px 2px;
  background: var(--paper);
}

.workspace { grid-area: workspace }
.why { grid-area: side; margin-top: 102px }
.intro { margin: 0 0 4px; color: var(--muted-foreground) }
.intro b { color: var(--foreground); font-weight: 600 }

@media (width < 1220px) {
  .desk { display: block }
  .scoreboard { position: static }
  .why { margin-top: 0 }
}

/* Beside the outlines there's no room for it, so it stays in sight above them. */
@media (880px <= width < 1220px) {
  .scoreboard {
    position: sticky;
    z-index: 6;
    display: flex;
    align-items: center;
    gap: 16px;
    height: var(--scores-height);
    padding-block: 6px 2px;
  }

  .intro { margin-top: 6px }
}

@media (width < 880px) {
  .page { padding-inline: 8px }
  .masthead { column-gap: 12px }
  .masthead :global([role="tablist"]) { order: 1; width: 100% }
  .readings { grid-template-columns: minmax(0, 1fr); gap: 14px }
}
