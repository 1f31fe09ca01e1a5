/* In a column, a figure is aligned to the end, so it can do without the padding at the start. On a
   card, that padding holds its label. */
@media print, (width > 48rem) {
  .sheet :global(.numeric) { padding-inline-start: 0 }
}
