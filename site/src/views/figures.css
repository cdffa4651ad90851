.small-sample { flex: none; white-space: nowrap; }

.rate-plot {
  --mark: var(--bought);
  position: relative;
  display: block;
  flex: none;
  width: var(--plot-width, 6rem);
  height: 0.9rem;
  background: linear-gradient(var(--unbought), var(--unbought)) center / 100% 1px no-repeat;
}

.rate-plot > span {
  position: absolute;
  top: 50%;
  translate: 0 -50%;
  transition: left var(--glide), right var(--glide);
}

.baseline { width: 1px; height: 100%; background: var(--muted-foreground); }
.range { height: 0.35rem; border-radius: 1rem; background: var(--mark); opacity: 0.35; }

.dot {
  width: 0.55rem;
  height: 0.55rem;
  margin-left: -0.275rem;
  border: 2px solid var(--mark);
  border-radius: 50%;
  background: var(--mark);
}

.uncertain { --mark: var(--caution); }
.uncertain .dot { background: var(--sheet); }

.cell { display: inline-flex; gap: 0.75rem; align-items: center; white-space: nowrap; }
.cell .rate-plot { margin-inline-end: 0.3rem; }
.rate { min-width: 3em; }

.address { white-space: normal; overflow-wrap: anywhere; }
