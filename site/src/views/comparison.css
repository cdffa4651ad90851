.comparison { --plot-width: clamp(6rem, 24vw, 22rem); outline: none; }

header {
  display: flex;
  flex-wrap: wrap;
  gap: 0.5rem;
  align-items: start;
  justify-content: space-between;
}

.open {
  display: inline;
  width: auto;
  text-align: start;
  white-space: normal;
  overflow-wrap: anywhere;
}

.open:hover { text-decoration: underline; }
.hidden-pins { margin: 0; color: var(--muted-foreground); }

.comparison :global(tr:has([aria-current="true"])) {
  --row-background: color-mix(in srgb, var(--primary) 9%, var(--sheet));
}

@media (width < 40rem) {
  .comparison { --plot-width: 12rem; }
  .comparison :global(td:has(.rate)) { grid-column: 1 / -1; flex-basis: 100%; }
}
