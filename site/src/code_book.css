section { outline: none; margin-top: 40px; padding-top: 24px; border-top: 3px double var(--rule) }
h2 { margin: 0; font: 700 1.6rem var(--font-heading) }
h3 { margin: 22px 0 6px; font: 700 1.1rem var(--font-heading) }
p { margin: 0 0 6px }
.lead { margin-top: 4px; color: var(--muted-foreground) }
ul { margin: 0; padding: 0; list-style: none }
li { margin: 0 }

.book {
  display: grid;
  grid-template-columns: repeat(auto-fit, minmax(min(100%, 480px), 1fr));
  gap: 0 48px;
}

.values { display: flex; flex-wrap: wrap; gap: 6px }
.values + p { margin-top: 8px }

.values li {
  padding: 3px 10px;
  border: 1px solid var(--rule);
  border-radius: 6px;
  background: var(--sheet);
}

.requirements li {
  display: flex;
  align-items: center;
  gap: 16px;
  padding-block: 5px;
  border-top: 1px solid var(--rule);
}

.requirements div { flex: 1 }
.requirements small { display: block; color: var(--muted-foreground) }

.tick {
  max-width: 35%;
  overflow: hidden;
  font-weight: 600;
  text-overflow: ellipsis;
  white-space: nowrap;
}

.tick-mine { color: var(--mine) }
.tick-theirs { color: var(--theirs) }
.tick.unmet { color: var(--dispute) }

.skills {
  height: 640px;
  margin-top: 8px;
  padding-inline: 14px;
  border: 1px solid var(--rule);
  border-radius: 10px;
  background: var(--background);
}
