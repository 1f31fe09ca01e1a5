.logbook { width: min(30rem, 100vw); max-width: 100vw; padding-inline: 1.1rem }
header { display: flex; align-items: start; justify-content: space-between }
hgroup { flex: 1; min-width: 0 }
h2 { font-size: 1.6rem }
.note { margin-bottom: 0.75rem; overflow-wrap: anywhere }
.credit { padding: 0.6rem 0.8rem; border-radius: var(--radius); background: var(--success-soft) }
.stats { display: grid; grid-template-columns: repeat(3, 1fr) }
.logbook :global(table) { min-width: 0 }
.logbook :global(.numeric) { padding: 0.2rem 0.3rem 0.2rem 0 }
.logbook :global(.wrap) { padding-inline-end: 0 }
