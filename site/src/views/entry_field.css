.entry { display: flex; align-items: center; gap: 0.2rem; margin-block: -0.2rem }
input { width: 6.2rem; margin-inline-end: 0.3rem; font-variant-numeric: tabular-nums }
button { color: var(--muted-foreground) }
button[aria-pressed="true"] { background: var(--selected); color: var(--primary-text); font-weight: 600 }
small { display: block; margin-top: 0.4rem }
