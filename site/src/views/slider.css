.slider { display: grid; grid-template-columns: 1fr auto; align-items: baseline; gap: 0.15rem }
.slider > :global(:nth-child(n + 3)) { grid-column: 1 / -1 }
.slider input { width: 100% }
.slider[data-kind] input { --primary: var(--kind); --primary-text: var(--kind); --ring: var(--kind) }
.reading { font: 700 1.35rem var(--font-heading); font-variant-numeric: lining-nums tabular-nums }
