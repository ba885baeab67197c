.tools {
  --judge: var(--mine);
  display: grid;
  grid-template-columns: minmax(0, 1fr);
  gap: 5px;
  margin-inline: -2px;
  padding: 9px 2px;
  background: var(--paper);
}

.stuck { position: sticky; top: var(--scores-height); z-index: 5 }
.for-theirs { --judge: var(--theirs) }

.buttons { display: flex; flex-wrap: wrap; gap: 5px 14px }
.buttons > div { display: flex; flex: auto; flex-wrap: wrap; gap: 5px }
.own { width: 100% }
.own button { flex: none; padding-inline: 10px }

.changing {
  flex: 1 1 180px;
  min-width: 0;
  margin: 0;
  overflow: hidden;
  color: var(--judge);
  font-weight: 700;
  line-height: 30px;
  text-align: right;
  text-overflow: ellipsis;
  white-space: nowrap;
}

button {
  flex: auto;
  gap: 5px;
  height: 30px;
  padding-inline: 5px;
  border: 1px solid var(--rule);
  background: var(--sheet);
}

button:hover { border-color: var(--judge) }
button.idle { background: none; color: var(--muted-foreground); border-style: dashed }

button[aria-pressed="true"], button.inviting {
  border-color: var(--judge);
  background: var(--judge);
  color: var(--sheet);
}

button :global(kbd) { color: inherit }

button :global(kbd kbd) {
  min-width: 16px;
  padding: 0 3px;
  border: 0;
  background: color-mix(in srgb, currentColor 10%, transparent);
  font-size: 10px;
  line-height: 16px;
}

@media (width < 880px) { button :global(kbd) { display: none } }
