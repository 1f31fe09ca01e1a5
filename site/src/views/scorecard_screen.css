th[data-kind] {
  width: 48px;
  padding: 0 0 0.6rem;
  box-shadow: inset 0 -5px var(--kind);
  text-align: center;
}

th button {
  display: inline-flex;
  align-items: center;
  gap: 0.25rem;
  width: auto;
  height: max-content;
  font-size: 0.8rem;
  rotate: 180deg;
  writing-mode: vertical-rl;
}

/* A column has room for three lines, and no name needs more if each may be half its length. A browser
   that has no calc-size gives it one long line. */
.name {
  /* Without this, Chromium leaves it out of the headings that it repeats on each printed sheet. */
  position: relative;
  height: calc-size(max-content, min(size, max(8.5rem, size / 2 + 1em)));
  line-height: 1.15;
  overflow-wrap: anywhere;
  text-align: start;
  white-space: normal;
}

th :global(svg) { rotate: 90deg }
#scorecard :global(td.tight) { padding: 0.25rem 0; text-align: center }
#scorecard :global(th) { vertical-align: bottom }
.ranked { display: flex; align-items: center }
.rank { flex: none; width: 1.75rem; color: var(--muted-foreground) }
.on-paper { display: none }

@media print {
  #scorecard { gap: 0.4rem; padding: 0 10px; border: 0 }
  .on-screen, header button { display: none }
  .on-paper { display: block }
  .on-paper > :global(* + *) { margin-top: 0.5rem; break-inside: avoid }
  #scorecard :global(td), #scorecard :global(td.tight) { height: auto; padding-block: 1px; font-size: 0.87rem }

  /* In a PDF, the shadow leaves a hairline down each side. */
  th[data-kind] { padding-bottom: 0.2rem; border-bottom: 4px solid var(--kind); box-shadow: none }

  /* Headings that are over a quarter of a sheet high aren't repeated. */
  th button { font-size: 0.72rem }
}
