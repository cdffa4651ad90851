.import { width: min(44rem, 100vw - 2rem); max-width: none; }
h2, p, ul { margin: 0; }
form { max-width: none; }

.source { display: grid; grid-template-columns: minmax(0, 1fr); gap: 0.5rem; }

textarea {
  height: 10.5rem;
  field-sizing: fixed;
  font: 0.8rem / 1.5 ui-monospace, Menlo, Consolas, monospace;
  white-space: pre;
}

.file {
  display: flex;
  gap: 0.5rem;
  align-items: center;
  padding: 0.75rem;
  border: 1px solid var(--border);
  border-radius: var(--radius);
}

.file b { flex: 1; overflow-wrap: anywhere; }

.preview { display: grid; gap: 0.6rem; overflow-wrap: anywhere; }
.skipped, .overlong { display: block; }
