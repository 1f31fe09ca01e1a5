.entry { display: flex; flex-wrap: wrap; align-items: center; gap: 0.25rem }
input { width: 5.6rem; padding-inline: 0.5rem; font-variant-numeric: tabular-nums }
button { padding-inline: 0.35rem; border: 1px solid var(--border); color: var(--muted-foreground); font-size: 0.75rem }
button[aria-pressed="true"] { background: var(--selected); color: var(--primary-text); font-weight: 600 }
small { display: block; margin-top: 0.4rem }
