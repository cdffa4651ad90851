.finding {
  display: grid;
  grid-template-columns: minmax(0, 1fr) 21rem;
  gap: 1.25rem 4rem;
  align-items: center;
  min-height: 8rem;
}

h2 {
  margin: 0;
  font: 400 clamp(1.45rem, 2.6vw, 2.1rem) / 1.25 var(--font-serif);
  overflow-wrap: anywhere;
  text-wrap: pretty;
}

em { color: var(--bought-text); font-style: normal; font-weight: 700; white-space: nowrap; }

.verdict { margin: 0.6rem 0 0; color: var(--muted-foreground); }
.verdict :global(.badge) { margin-inline-end: 0.5rem; }
.order { display: block; margin: 0.75rem 0 0; }

.bought { --swatch: var(--bought); }
.earlier { --swatch: var(--earlier); }
.unbought { --swatch: var(--unbought); }

.outcome-bar { display: flex; height: 0.8rem; overflow: hidden; border-radius: 1rem; }
.outcome-bar span { background: var(--swatch); transition: width var(--glide); }

dl {
  display: grid;
  grid-template-columns: 1fr;
  gap: 0.15rem;
  margin: 0.7rem 0 0;
  font-size: 0.875rem;
}

dl div { display: flex; gap: 0.5rem; align-items: center; }

dl div::before {
  content: "";
  width: 0.65rem;
  height: 0.65rem;
  border-radius: 50%;
  background: var(--swatch);
}

dt { flex: 1; color: inherit; font-weight: 400; }
dd { margin: 0; font-weight: 600; font-variant-numeric: tabular-nums; }
.returned, .returned dd { color: var(--muted-foreground); font-weight: 400; }

@media (width < 60rem) {
  .finding { grid-template-columns: minmax(0, 1fr); }
}
