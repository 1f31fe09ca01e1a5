th[data-kind] {
  width: 48px;
  padding: 0 0 0.6rem;
  box-shadow: inset 0 -5px var(--kind);
  text-align: center;
}

/* A column has room for three lines, and no name needs more if each may be half its length. A browser
   that has no calc-size gives it one long line. */
th button {
  display: inline-block;
  width: auto;
  height: max-content;
  height: calc-size(max-content, min(size, max(8.5rem, size / 2 + 1em)));
  font-size: 0.8rem;
  line-height: 1.15;
  overflow-wrap: anywhere;
  rotate: 180deg;
  text-align: start;
  white-space: normal;
  writing-mode: vertical-rl;
}

th :global(svg) { rotate: 90deg }
#scorecard :global(td.tight) { padding: 0.25rem 0; text-align: center }
#scorecard :global(th) { vertical-align: bottom }
.ranked { display: flex; align-items: center }
.rank { flex: none; width: 1.5rem; color: var(--muted-foreground) }
