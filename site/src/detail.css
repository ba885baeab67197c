.detail {
  position: sticky;
  bottom: 0;
  z-index: 5;
  display: flex;
  align-items: safe center;
  gap: 4px 16px;
  max-height: 7.5rem;
  overflow-y: auto;
  margin-top: 10px;
  padding: 8px 12px;
  border-radius: 10px;
  background: var(--sheet);
  box-shadow: 0 0 0 1px var(--rule), 0 2px 10px #0000001a;
}

.detail-mine h2 { color: var(--mine) }
.detail-theirs h2 { color: var(--theirs) }
h2 { flex: none; width: 140px; margin: 0; font-size: 15px }
h2 small { display: block; color: var(--muted-foreground); font-size: 12px; font-weight: 400 }
ul { margin: 0; padding: 0; list-style: none; font-size: 13px }
li { margin: 0 }
b { margin-right: 4px; font-variant-numeric: tabular-nums }
b.nothing { color: var(--muted-foreground) }

@media (width < 880px) {
  .detail { display: block }
  h2 { width: auto }
  h2 small { display: inline }
}
