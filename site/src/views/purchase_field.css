.purchase-pages {
  display: flex;
  flex-wrap: wrap;
  gap: 0.3rem 0.5rem;
  align-items: center;
  max-width: 100%;
}

label { flex: none; color: inherit; font-size: inherit; font-weight: 400; }

.purchase-pages :global(.multi-select) {
  flex: 1 1 auto;
  width: auto;
  max-width: 100%;
  background: var(--sheet);
}

.purchase-pages :global(input) { width: 11rem; flex-basis: 11rem; }

/* Several entries get a line to themselves. */
.several { width: 100%; }
.several :global(.multi-select) { flex-basis: 20rem; }

.total { flex: none; }
.total button { font-size: inherit; text-decoration: underline; }

small { flex: none; margin-inline-start: auto; padding-inline-start: 1rem; }
