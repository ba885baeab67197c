.line { display: flex; flex: 1; align-items: center; min-width: 0 }

.subject {
  display: flex;
  flex: auto;
  align-items: center;
  gap: 5px;
  min-width: 0;
  overflow: hidden;
}

.subject:has(.observation) { flex-shrink: 0 }

.position {
  flex: none;
  width: 13px;
  color: var(--muted-foreground);
  font-size: 11px;
  text-align: right;
}

.name { overflow: hidden; text-overflow: ellipsis; white-space: nowrap }

.struck { color: var(--muted-foreground); text-decoration: line-through }

.series {
  color: var(--judge);
  font-size: 11px;
  font-weight: 700;
  letter-spacing: 0.05em;
  text-transform: uppercase;
}

.observation { margin-left: 25px; font-style: italic }

.grade {
  flex: none;
  width: 18px;
  border-radius: 4px;
  background: color-mix(in srgb, var(--judge) 14%, transparent);
  color: var(--judge);
  font-size: 11px;
  font-weight: 700;
  line-height: 18px;
  text-align: center;
}

.grade.lowered { background: none; outline: 1px dashed; outline-offset: -1px }

.cell { border-radius: 4px; font-weight: 600; line-height: 22px }
.cell i, .cell small, .consequence { color: var(--muted-foreground); font-size: 11.5px; font-weight: 400 }
.consequence { padding-inline: 5px; overflow: hidden; text-overflow: ellipsis; white-space: nowrap }

.marked { background: var(--dispute-wash); box-shadow: inset 0 0 0 1px var(--sheet) }
.marked, .cell.marked * { color: var(--dispute) }

@container (width < 425px) {
  .line { font-size: 13px }
  .subject { gap: 4px }
  .cell i, .cell small, .consequence { font-size: 11px }
}
