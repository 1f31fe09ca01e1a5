#rules { gap: 0.45rem }
#rules > :global(.discards), #rules > :global(.settings) { padding-top: 0.45rem; border-top: 1px solid var(--border) }
