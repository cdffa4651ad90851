.trail { display: grid; grid-row: 1 / -1; grid-template: subgrid / minmax(0, 1fr); }

header { display: flex; gap: 0.1rem; align-items: center; padding-bottom: 0.6rem; }
h3 { margin: 0 auto 0 0; white-space: nowrap; font-size: 1rem; }

ol {
  display: flex;
  grid-area: 2 / 1;
  flex-direction: column;
  justify-content: center;
  margin: 0;
  padding: 0;
  list-style: none;
  outline: none;
}

li { margin: 0; }

.step {
  display: flex;
  gap: 0.6rem;
  align-items: center;
  height: var(--step-height);
  padding-inline: 0.75rem 0.4rem;
  border-radius: 0.5rem;
  background: color-mix(in srgb, var(--visits) 45%, var(--sheet));
}

.step.last {
  --bought-text: #8deccb;
  background: var(--step);
  color: #fff;
  box-shadow: 0 0.3rem 1rem #1c225533;
}

.number-mark {
  display: grid;
  flex: none;
  place-items: center;
  width: 1.6rem;
  height: 1.6rem;
  border-radius: 50%;
  background: color-mix(in srgb, currentColor 14%, transparent);
  font-size: 0.8rem;
  font-weight: 700;
}

.step-text { display: grid; flex: 1; min-width: 0; font-size: 0.8rem; line-height: 1.35; }
.step-text > * { overflow: hidden; text-overflow: ellipsis; white-space: nowrap; }
.name { font-size: 1rem; }
.line { display: flex; gap: 0.3em; align-items: center; }
.line :global(.badge) { min-height: 0; height: 1.05rem; padding-block: 0; font-size: 0.72rem; }
.bought { color: var(--bought-text); }

.remove {
  display: grid;
  place-items: center;
  width: 1.9rem;
  height: 1.9rem;
  border-radius: 50%;
  color: inherit;
}

.remove:hover { background: color-mix(in srgb, currentColor 14%, transparent); }

.joint {
  display: flex;
  align-items: center;
  height: var(--link-height);
  margin-inline-start: 1.45rem;
  padding-inline-start: 0.7rem;
  border-inline-start: 3px solid var(--primary);
}

.joint.loose { border-inline-start-style: dotted; }

.joint button {
  display: flex;
  gap: 0.4rem;
  align-items: center;
  width: auto;
  padding: 0.15rem 0.65rem;
  border: 1px solid var(--border);
  border-radius: 1rem;
  background: var(--sheet);
  color: var(--primary-text);
  font-size: 0.8rem;
}

.joint button:hover { border-color: var(--primary); }

.hint {
  grid-area: 2 / 1;
  margin: calc((var(--map-height) + var(--step-height)) / 2 + 1rem) 0.5rem 0;
  color: var(--muted-foreground);
  font-size: 0.875rem;
  text-align: center;
}

.hint b { display: block; color: var(--foreground); }

@media (width < 60rem) {
  .trail { display: block; order: -1; }
  .hint { margin: 0.6rem 0 0; text-align: start; }
}
