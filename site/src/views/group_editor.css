.groups { display: grid; grid-template-columns: minmax(0, 1fr); gap: 0.6rem; margin-top: -0.6rem; }
.groups, .listed { outline: none; }

.bar { display: flex; flex-wrap: wrap; gap: 0.4rem 0.5rem; align-items: center; }
.toggle[aria-expanded="true"] :global(svg:last-child) { rotate: 180deg; }

.suggestion {
  max-width: 100%;
  height: auto;
  padding-block: 0.2rem;
  border: 1px dashed var(--primary);
  background: color-mix(in srgb, var(--primary) 8%, var(--sheet));
  color: var(--primary-text);
  text-align: start;
}

.suggestion:hover { border-style: solid; }
.suggestion small { flex: none; font-size: inherit; font-weight: 400; }

.editor {
  display: grid;
  grid-template-columns: minmax(0, 2fr) minmax(0, 3fr);
  gap: 1rem 2.5rem;
  align-items: start;
  padding: clamp(0.9rem, 2vw, 1.25rem);
}

form, .listed { display: grid; grid-template-columns: minmax(0, 1fr); gap: 0.5rem; max-width: none; }
p { margin: 0; }
.help { color: var(--muted-foreground); font-size: 0.85rem; }

.entry { display: flex; gap: 0.5rem; }
.entry input { flex: 1; min-width: 0; }

.group {
  display: grid;
  flex: 1;
  grid-template-columns: minmax(0, 1fr) auto auto;
  gap: 0 0.75rem;
  align-items: center;
  min-width: 0;
}

.counts { display: flex; gap: 0.75rem; align-items: center; font-size: 0.875rem; white-space: nowrap; }
button.page-count { font-size: inherit; text-decoration: underline; }
.visit-count { min-width: 5.5rem; text-align: end; }

@media (width < 48rem) {
  .editor { grid-template-columns: minmax(0, 1fr); }
  .group { grid-template-columns: minmax(0, 1fr) auto; }
  .counts { grid-area: 2 / 1; }
  .visit-count { min-width: 0; }
  .group > button { grid-area: 1 / 2 / span 2; }
}
