.slider { display: grid; grid-template-columns: 1fr auto; align-items: baseline; gap: 0.15rem }
.slider > :nth-child(n + 3) { grid-column: 1 / -1 }
.slider input { width: 100% }
.slider[data-kind] input { --primary: var(--kind); --primary-text: var(--kind); --ring: var(--kind) }
.reading { font: 700 1.35rem var(--font-heading); font-variant-numeric: lining-nums tabular-nums }
.discards { padding-top: 0.9rem; border-top: 1px solid var(--border) }
.winners { width: 100%; height: 0.6rem; margin-bottom: 0.3rem }
.settings { display: grid; gap: 0.3rem; padding-top: 0.5rem; border-top: 1px solid var(--border) }
.settings label { display: flex; align-items: center; justify-content: space-between; gap: 0.4rem; font-size: 0.83rem; font-weight: 400 }
.settings select { width: auto; height: auto; min-height: 0; padding-block: 0.15rem; padding-inline-start: 0.4rem; font-size: inherit }
