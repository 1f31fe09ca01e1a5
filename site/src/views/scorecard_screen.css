th[data-kind] {
  width: 48px;
  padding: 0 0 0.6rem;
  box-shadow: inset 0 -5px var(--kind);
  text-align: center;
}

th button {
  display: inline-block;
  overflow: hidden;
  width: auto;
  max-height: 8.5rem;
  font-size: 0.8rem;
  rotate: 180deg;
  text-overflow: ellipsis;
  white-space: nowrap;
  writing-mode: vertical-rl;
}

th :global(svg) { rotate: 90deg }
#scorecard :global(td.tight) { padding: 0.25rem 0; text-align: center }
#scorecard :global(th) { vertical-align: bottom }
.ranked { display: flex; align-items: center }
.rank { flex: none; width: 1.5rem; color: var(--muted-foreground) }
