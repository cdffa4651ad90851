.start-picker { width: 17rem; }
.start-picker :global(input) { width: 100%; background-color: var(--sheet); }

.match { display: flex; flex: 1; gap: 1rem; justify-content: space-between; min-width: 0; }
b { font-weight: 500; overflow-wrap: anywhere; }
small { flex: none; color: var(--muted-foreground); }

@media (width < 48rem) {
  .start-picker { order: 1; width: 100%; }
}
