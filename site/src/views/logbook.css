.logbook { width: min(38rem, 100vw); max-width: 100vw }
header { display: flex; align-items: start; justify-content: space-between }
hgroup { min-width: 0 }
h2 { font-size: 1.6rem }
.credit { padding: 0.6rem 0.8rem; border-radius: var(--radius); background: var(--success-soft) }
.logbook :global(td.tight) { padding-block: 0.2rem }
label { font-size: 0.83rem; white-space: nowrap }
