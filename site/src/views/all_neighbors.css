.all-neighbors { width: min(48rem, 100vw - 2rem); max-width: none; }

.heading {
  display: flex;
  flex-wrap: wrap;
  gap: 0.5rem;
  align-items: center;
  margin-bottom: 0.75rem;
}

h2 { flex: 1 1 14rem; margin: 0; overflow-wrap: anywhere; }
.link { height: auto; text-align: start; white-space: normal; overflow-wrap: anywhere; }

/* A rate is followed by its plot and that one's margins, which the heading has to clear. */
.all-neighbors :global(th:nth-child(4) button) {
  margin-inline-end: calc(var(--plot-width, 6rem) + 0.65rem);
}
