.trail { display: grid; grid-row: 1 / -1; grid-template: subgrid / minmax(0, 1fr); }

header { display: flex; gap: 0.25rem; align-items: center; justify-content: center; padding-bottom: 0.6rem; }
h3 { margin: 0; font-size: 1rem; }

ol { display: flex; flex-direction: column; justify-content: center; margin: 0; padding: 0; list-style: none; outline: none; }
li { margin: 0; }

.step {
  display: flex;
  gap: 0.6rem;
  align-items: center;
  height: var(--step-height);
  padding-inline: 0.75rem 0.4rem;
  border-radius: 0.5rem;
  background: var(--step);
  color: #fff;
  box-shadow: 0 0.3rem 1rem #1c225533;
}

.number-mark {
  display: grid;
  flex: none;
  place-items: center;
  width: 1.6rem;
  height: 1.6rem;
  border-radius: 50%;
  background: #ffffff26;
  font-size: 0.8rem;
  font-weight: 700;
}

.step-text { display: grid; flex: 1; min-width: 0; font-size: 0.8rem; line-height: 1.35; }
.step-text > * { overflow: hidden; text-overflow: ellipsis; white-space: nowrap; }
.name { font-size: 1rem; }
.visits { color: #d9ddff; }
.bought { color: #8deccb; }

.remove { display: grid; place-items: center; width: 1.9rem; height: 1.9rem; border-radius: 50%; color: #d9ddff; }
.remove:hover { background: #ffffff26; }

.joint {
  display: flex;
  align-items: center;
  height: var(--link-height);
  margin-inline-start: 1.45rem;
  padding-inline-start: 0.7rem;
  border-inline-start: 3px solid var(--primary);
}

.joint.loose { border-inline-start-style: dotted; }

.joint button {
  display: flex;
  gap: 0.4rem;
  align-items: center;
  width: auto;
  padding: 0.15rem 0.65rem;
  border: 1px solid var(--border);
  border-radius: 1rem;
  background: var(--sheet);
  color: var(--primary-text);
  font-size: 0.8rem;
}

.joint button:hover { border-color: var(--primary); }

footer { display: grid; gap: 0.4rem; justify-items: center; padding-top: 0.5rem; }
.hint { margin: 0; color: var(--muted-foreground); font-size: 0.8rem; text-align: center; }

@media (width < 60rem) {
  .trail { display: block; order: -1; }
  header { justify-content: start; }
  footer { justify-items: start; }
  .hint { text-align: start; }
}
