/* A rate is followed by its plot and that one's margins, which the heading has to clear. */
.over-rates { margin-inline-end: calc(var(--plot-width, 6rem) + 0.65rem); }
