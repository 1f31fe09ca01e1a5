@import "stet/look";

@palette { color: #17507e }

:root {
  --font-size: 15px;
  --font-heading: "Iowan Old Style", "Palatino Linotype", Palatino, Georgia, "Liberation Serif", serif;
  --radius: 8px;
  --navy: #102c48;
  --brass: light-dark(#8f6508, #e6bd58);
  --paper: light-dark(#f4f1e9, #0b1520);
  --panel: light-dark(#ffffff, #132130);
  --background: var(--panel);
  --card: var(--panel);
  --popover: var(--panel);
  --muted: light-dark(#f5f7f9, #19293b);
  --secondary: light-dark(#edf0f4, #1d2f42);
  --border: light-dark(#dde1e6, #293c51);
  --highlight: light-dark(#fcf4dc, #2c2e28);
}

html, body { background: var(--paper) }
h2 { margin: 0; font-family: var(--font-heading); letter-spacing: 0 }

.gutters { padding-inline: max(clamp(0.6rem, 2vw, 1.25rem), 50% - 44rem) }
[role="tabpanel"] { margin: 0; padding-block: 1rem 3rem }

/* Whatever stands for a kind of race takes its color from here. */
[data-kind="evening"] { --kind: light-dark(#1d3f66, #b9d2ef) }
[data-kind="weekend"] { --kind: light-dark(#4f9cc4, #3c86b0) }
[data-kind="regatta"] { --kind: #d9a93a }

.swatch {
  display: inline-block;
  width: 0.65em;
  height: 0.65em;
  margin-inline-end: 0.45em;
  border-radius: 2px;
  background: var(--kind);
  print-color-adjust: exact;
}

.panel {
  display: flex;
  flex-direction: column;
  gap: 0.9rem;
  min-width: 0;
  padding: 1.1rem 1.25rem;
  border: 1px solid var(--border);
  border-radius: 12px;
  background: var(--panel);
}

.actions { display: inline-flex; gap: 0.25rem }

/* These hold names, which have to be whole even if they have no space to break at. */
.toast, .alert, hgroup, td.wrap { overflow-wrap: anywhere }

.panel > header {
  display: flex;
  flex-wrap: wrap;
  align-items: start;
  justify-content: space-between;
  gap: 0.5rem 1rem;
}

.panel > header > hgroup { flex: 1 1 11rem }
.note { margin: 0 }
.panel h2 { font-size: 1.35rem }
.panel hgroup p, .note { color: var(--muted-foreground); font-size: 0.83rem }

@media (max-width: 40rem) {
  .panel { padding: 0.9rem }
}

@media (prefers-reduced-motion: reduce) {
  * { transition: none !important }
}

@media print {
  [role="tabpanel"] { padding-block: 0.5rem 0 }
}
