.skill-box { display: flex; align-items: center; gap: 8px; width: 100%; height: 34px }
input { flex: 0 1 190px; min-width: 0; height: 32px }
button { flex: none }
.matches { flex: 1; min-width: 0; color: var(--muted-foreground); font-size: 13px }
p { margin: 0; overflow: hidden; text-overflow: ellipsis; white-space: nowrap }

.matches :global([role="listbox"]) {
  display: grid;
  grid-auto-flow: column;
  grid-auto-columns: max-content;
  gap: 4px;
  min-width: 0;
  border: 0;
  margin: 0;
  padding: 0;
  overflow: auto hidden;
  background: none;
  box-shadow: none;
  color: var(--foreground);
  scrollbar-width: none;
}

.matches :global([role="option"]) { white-space: nowrap }
.matches :global([aria-selected="true"]) { background: var(--judge); color: var(--sheet) }
small { color: inherit; font-weight: 700 }

@media (width < 600px) {
  input { flex-basis: 110px }
  kbd { display: none }
}
