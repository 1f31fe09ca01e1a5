.boat-name {
  display: inline-flex;
  align-items: center;
  gap: 0.4em;
  max-width: 100%;
  font-weight: 600;
  vertical-align: bottom;
}

.boat-name svg { flex: none; width: 1.2em; height: 1.2em }
.boat-name span { overflow-wrap: anywhere; text-align: start; white-space: normal }

/* On paper, a table narrows a column to what it has to have, which would be one letter. */
@media print {
  :global(td) .boat-name span { min-width: 5em }
}
