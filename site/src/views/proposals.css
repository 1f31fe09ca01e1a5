.shares {
  display: inline-flex;
  overflow: hidden;
  width: 7.5rem;
  border-radius: 4px;
  font-size: 0.72rem;
  font-weight: 600;
  line-height: 1.25rem;
  text-align: center;
  vertical-align: middle;
  print-color-adjust: exact;
}

.shares span { background: var(--kind); color: #04111d }
.shares [data-kind="evening"] { color: var(--panel) }
.unusual { display: block; font-size: 0.76rem; font-weight: 400; line-height: 1.25 }
.margin { display: inline-grid; line-height: 1.25 }
[aria-pressed] { width: 4.6rem }
[aria-pressed="true"] { background: var(--highlight); color: var(--brass) }

/* The two columns of names share whatever room the others leave. */
#proposals :global(table) { min-width: 0 }

/* Only a column can spare this padding. On a card, it holds the cell's label. */
@media print, (width > 48rem) {
  #proposals :global(:is(th, td)) { padding-inline-start: 0 }
}

/* On paper, a data table keeps more room for each column that wraps than A4 has for these three. */
@media print {
  #proposals :global(td.wrap) { min-width: 6.5rem }
  #proposals { break-inside: avoid }
}
