.table-dialog { width: min(var(--dialog-width), 100vw - 2rem); max-width: none; }

.heading {
  display: flex;
  flex-wrap: wrap;
  gap: 0.5rem;
  align-items: center;
  margin-bottom: 0.75rem;
}

h2 { flex: 1 1 14rem; margin: 0; overflow-wrap: anywhere; }
