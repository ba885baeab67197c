.reading {
  container-type: inline-size;
  display: flex;
  flex-direction: column;
  border-radius: 10px;
  background: var(--sheet);
  box-shadow: 0 0 0 1px var(--rule), 0 2px 6px #0000000d;
}

header, footer {
  display: flex;
  align-items: center;
  height: var(--heading-height);
  padding: 0 6px 0 12px;
}

header { border-radius: 10px 10px 0 0; background: var(--judge); color: var(--sheet) }
.changing { box-shadow: 0 0 0 2px var(--judge) }
.changing :global([aria-selected="true"]) { background: color-mix(in srgb, var(--judge) 14%, transparent) }
.resting header { background: color-mix(in srgb, var(--judge) 12%, transparent); color: var(--judge) }
header .cell { font-size: 12px; font-weight: 600 }

h2 {
  flex: 1;
  min-width: 0;
  margin: 0;
  overflow: hidden;
  color: inherit;
  font-size: 1.1rem;
  text-overflow: ellipsis;
  white-space: nowrap;
}

.none-yet { margin: 28px 12px; color: var(--muted-foreground); text-align: center }

footer { margin-top: auto; border-top: 3px double var(--rule); font-weight: 600 }
footer p { flex: 1; margin: 0 }
.start-value { margin-left: 4px; color: var(--judge); font-size: 1.15rem }

.reading :global([role="tree"]) { padding: 0; border-radius: 0 }

.reading :global([role="treeitem"]) {
  height: var(--row-height);
  min-height: 0;
  padding-block: 0;
  padding-right: 6px;
  border-radius: 0;
}

.reading :global([role="treeitem"][aria-level="1"]) { border-top: 1px solid var(--rule) }
.reading :global([role="treeitem"] :has(> .line)) { flex: 1; min-width: 0 }
