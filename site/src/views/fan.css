.fan { display: grid; grid-row: 1 / -1; grid-template-rows: subgrid; }

.before {
  --rows-column: 1;
  --ribbons-column: 2;
  grid-template-columns: minmax(0, 1fr) var(--ribbon-width);
}

.after {
  --rows-column: 2;
  --ribbons-column: 1;
  grid-template-columns: var(--ribbon-width) minmax(0, 1fr);
}

header {
  display: flex;
  grid-area: 1 / var(--rows-column);
  flex-wrap: wrap;
  gap: 0.3rem 0.5rem;
  align-items: center;
  justify-content: space-between;
  padding-bottom: 0.6rem;
}

h3 { margin: 0; font-size: 1rem; }

ul {
  display: flex;
  grid-area: 2 / var(--rows-column);
  flex-direction: column;
  gap: var(--row-gap);
  align-self: start;
  margin: 0;
  padding: 0;
  list-style: none;
  outline: none;
}

li { margin: 0; }

.branch {
  display: flex;
  gap: 0.55rem;
  align-items: center;
  width: 100%;
  height: var(--row-height);
  padding: 0 0.75rem 0 0.55rem;
  border: 1px solid var(--border);
  border-radius: 0.5rem;
  background: var(--sheet);
  text-align: start;
}

button.branch:hover { border-color: var(--primary); box-shadow: 0 0.15rem 0.6rem #1c22551f; }
.branch.uncertain { border: 1px dashed var(--caution); }
.dead-end { padding-inline-start: 0.75rem; background: none; color: var(--muted-foreground); }
.dead-end .name { font-weight: 400; font-style: italic; }
.after .dead-end :global(.rate-plot) { display: none; }

.add {
  display: grid;
  flex: none;
  place-items: center;
  width: 1.5rem;
  height: 1.5rem;
  border-radius: 50%;
  background: color-mix(in srgb, var(--primary) 12%, transparent);
  color: var(--primary-text);
}

button:is(:hover, :focus-visible) .add {
  background: var(--primary);
  color: var(--primary-foreground);
}

.figures {
  display: grid;
  flex: 1;
  grid-template-columns: minmax(0, 1fr);
  gap: 0.1rem;
  min-width: 0;
}

.line {
  display: flex;
  gap: 0.4rem;
  align-items: center;
  justify-content: space-between;
  white-space: nowrap;
}

.name { overflow: hidden; font-size: 0.95rem; text-overflow: ellipsis; }
.line :global(.badge) { padding-inline: 0.35rem; font-size: 0.7rem; }
.visits { margin-inline-start: auto; font-size: 0.875rem; font-variant-numeric: tabular-nums; }
.bought { color: var(--bought-text); font-size: 0.8rem; }
:is(.dead-end, .uncertain) .bought { color: var(--muted-foreground); }

.more {
  grid-area: 3 / var(--rows-column);
  place-self: start;
  margin-top: 0.5rem;
  font-size: 0.85rem;
}

.nothing { padding-block: 1rem; color: var(--muted-foreground); }

.ribbons { grid-area: 2 / var(--ribbons-column); width: 100%; height: 100%; }
.before .ribbons { scale: -1 1; }
g { transition: opacity 150ms; }
g.faded { opacity: 0.25; }
path { transition: d var(--glide); }
.went { fill: var(--visits); opacity: 0.8; }
.stopped .went { fill: var(--unbought); }
.paid { fill: var(--bought); }

@media (60rem <= width < 72rem) {
  .fan { --plot-width: 4rem; }
}

@media (width < 60rem) {
  .fan { display: block; }
  .before { order: 1; }
  .ribbons { display: none; }
}
