@import "stet/look";

@palette { color: #3f4fb8; gray: warm }

:root {
  --font-sans: -apple-system, "Segoe UI", Roboto, "Helvetica Neue", Arial, sans-serif;
  --font-serif: "Iowan Old Style", Charter, Georgia, "Times New Roman", serif;
  --radius: 0.6rem;
  --glide: 350ms ease;

  /* Blue always means visits, green purchases that are credited, and plum those that aren't. */
  --paper: #f8f5ef;
  --sheet: var(--card);
  --step: #2b3585;
  --visits: #b7bfee;
  --bought: #12936a;
  --bought-text: #0a7150;
  --earlier: #b5649f;
  --unbought: #d8d3c8;
  --caution: #b97a0a;
}

@media screen and (prefers-color-scheme: dark) {
  :root {
    --paper: #131210;
    --step: #363f8f;
    --visits: #4b5496;
    --bought: #3cc79a;
    --bought-text: #5ad8ae;
    --earlier: #cf8bbd;
    --unbought: #4a4852;
    --caution: #e5b04c;
  }
}

@media (prefers-reduced-motion: reduce) {
  :root { --glide: 0s; }
}

html, body { background: var(--paper); }

.app { max-width: 82rem; margin-inline: auto; padding: 0 clamp(1rem, 3vw, 2.5rem) 3rem; }
.app > main { display: grid; grid-template-columns: minmax(0, 1fr); gap: 1.25rem; }

.masthead {
  display: flex;
  flex-wrap: wrap;
  gap: 0.6rem 1rem;
  align-items: center;
  margin-bottom: 1.25rem;
  padding-block: 0.8rem;
  border-bottom: 1px solid var(--border);
}

.masthead h1 {
  display: flex;
  gap: 0.55rem;
  align-items: center;
  margin: 0 auto 0 0;
  font-size: 1.1rem;
}

.masthead h1 svg { color: var(--primary-text); }

@media (width < 48rem) {
  .masthead { column-gap: 0.5rem; }
  .masthead h1 { width: 100%; }
  .masthead > button { flex: 1 1 auto; }
}

.page { color: var(--primary-text); }

.panel {
  display: grid;
  grid-template-columns: minmax(0, 1fr);
  gap: 0.75rem;
  padding: clamp(0.9rem, 2vw, 1.5rem);
}

.panel h2 { margin: 0; font: 700 1.35rem var(--font-serif); }
