/* A figure is aligned to the end of its cell, so it can do without the padding at the start. */
.sheet :global(.numeric) { padding-inline-start: 0 }
