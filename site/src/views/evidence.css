.visitor { overflow-wrap: anywhere; }
.started { color: var(--muted-foreground); }

.story {
  display: flex;
  flex-wrap: wrap;
  gap: 0.3rem 0;
  margin: 0;
  padding: 0.2rem 0;
  list-style: none;
  font-size: 0.8rem;
}

li {
  position: relative;
  margin: 0 0.7rem 0 0;
  padding: 0.1rem 0.55rem;
  border-radius: 0.7rem;
  background: var(--muted);
  color: var(--muted-foreground);
  overflow-wrap: anywhere;
}

li:not(:last-child)::after {
  content: "›" / "";
  position: absolute;
  top: 0.05rem;
  right: -0.5rem;
  color: var(--muted-foreground);
}

li :global(svg) {
  width: 0.85rem;
  height: 0.85rem;
  margin-right: 0.25rem;
  vertical-align: -0.12rem;
}

li small { color: inherit; font-size: inherit; }

.merged { font-weight: 600; }
.folded { background: none; font-style: italic; }

.credited {
  background: color-mix(in srgb, var(--bought) 18%, transparent);
  color: var(--bought-text);
  font-weight: 600;
}

.too-early {
  background: color-mix(in srgb, var(--earlier) 20%, transparent);
  color: var(--foreground);
}

.taken { background: var(--step); color: #fff; }

/* On a phone, each visit is a card, across which its story runs. */
:global(.evidence td:has(.story)) { grid-column: 1 / -1; flex-basis: 100%; }
.evidence :global([role="tablist"]) { flex-wrap: wrap; }
