.purchase-pages { display: flex; gap: 0.5rem; align-items: center; max-width: 100%; }
label { flex: none; color: inherit; font-size: inherit; font-weight: 400; }

.purchase-pages :global(.multi-select) {
  width: 13.5rem;
  max-height: 6rem;
  overflow-y: auto;
  background: var(--sheet);
}

.purchase-pages :global(input) { width: 2rem; min-width: 2rem; flex-basis: 2rem; }
