label { gap: 0.1rem; width: 11.5rem; color: var(--muted-foreground); font-size: 0.72rem }
select { font-size: 0.83rem }

.headings {
  display: flex;
  justify-content: space-between;
  margin-bottom: -0.7rem;
  color: var(--muted-foreground);
  font-size: 0.83rem;
}

ol { --row: 2.75rem; margin: 0 -0.5rem; padding: 0; list-style: none }

/* At rest, `top` and `transform` cancel out, so a row may be as tall as its name needs. */
li {
  position: relative;
  top: calc(var(--position) * var(--row) * -1);
  display: grid;
  grid-template-columns: 1.4rem 1.4rem max(9.25rem, 36%) 1fr 3.4rem;
  align-items: center;
  gap: 0.5rem;
  min-height: var(--row);
  padding: 0.25rem 0.5rem;
  border-radius: var(--radius);
  transform: translateY(calc(var(--drawn-at) * var(--row)));
  transition: transform 0.45s ease, background-color 0.45s;
}

li:not(.leader):hover { background: var(--secondary) }
.leader { background: var(--highlight) }
.leader .rank { color: var(--brass) }
.rank { font: 700 1.15rem var(--font-heading); font-variant-numeric: lining-nums; text-align: center }
.unranked { color: var(--muted-foreground); font-size: 0.85rem }
.who { display: grid; grid-template-columns: minmax(0, 1fr); gap: 0; line-height: 1.2 }
.who::after { position: absolute; inset: 0; content: "" }
.who small { padding-inline-start: 1.5rem; color: var(--muted-foreground); font-size: 0.72rem; white-space: nowrap }
.who .shortfall { color: inherit; font-weight: 600; overflow-wrap: anywhere; white-space: normal }
.movement { font-size: 0.72rem; font-weight: 600; white-space: nowrap }
.points { font-variant-numeric: tabular-nums; font-weight: 600; text-align: end }
.bar { display: flex; gap: 1px; height: 0.7rem; print-color-adjust: exact }
.bar span { border-radius: 2px; background: var(--kind); transition: width 0.25s }
