.map { --ribbon-width: clamp(2.5rem, 14vw - 5.5rem, 7.5rem); }

.map-columns {
  display: grid;
  grid-template-columns: minmax(0, 1fr) clamp(15.5rem, 21vw, 17rem) minmax(0, 1fr);
  grid-template-rows: auto var(--map-height) auto;
}

.legend {
  display: flex;
  flex-wrap: wrap;
  gap: 0.3rem 1.4rem;
  justify-content: center;
  margin: 1rem 0 0;
  padding: 0;
  color: var(--muted-foreground);
  font-size: 0.8rem;
}

li { display: flex; gap: 0.4rem; align-items: center; }
i { flex: none; width: 1.4rem; height: 0.55rem; }
.visits { background: var(--visits); }
.bought { background: var(--bought); }
.baseline { width: 1px; height: 0.9rem; background: currentColor; }

.likely {
  border-radius: 1rem;
  background:
    radial-gradient(circle, var(--bought) 0.25rem, transparent 0.3rem),
    color-mix(in srgb, var(--bought) 35%, transparent);
}

@media (width < 60rem) {
  .map-columns { display: flex; flex-direction: column; gap: 1.5rem; }
  .legend { justify-content: start; }
  .ribbon-key { display: none; }
}
