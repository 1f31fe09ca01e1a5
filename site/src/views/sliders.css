#sliders { gap: 0.45rem }
.slider { display: grid; grid-template-columns: 1fr auto; align-items: baseline; gap: 0.15rem }
.slider > :nth-child(n + 3) { grid-column: 1 / -1 }
.slider input { width: 100% }
.slider[data-kind] input { --primary: var(--kind); --primary-text: var(--kind); --ring: var(--kind) }
.reading { font: 700 1.35rem var(--font-heading); font-variant-numeric: lining-nums tabular-nums }
.discards, .settings { padding-top: 0.45rem; border-top: 1px solid var(--border) }
.winners { width: 100%; height: 0.6rem; margin-bottom: 0.3rem }
.settings { display: grid; gap: 0.3rem; margin-bottom: 0.2rem }
label { display: flex; align-items: center; justify-content: space-between; gap: 0.4rem; font-size: 0.83rem; font-weight: 400 }
select { flex: none; width: auto; padding-inline-start: 0.4rem }

/* These keep Save in a laptop's window. A finger needs the room. */
@media (pointer: fine) {
  select { height: auto; min-height: 0; padding-block: 0.15rem; font-size: inherit }
}

@media (pointer: coarse) {
  label { min-height: 2.5rem }
}
