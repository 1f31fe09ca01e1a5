.tug { display: flex; flex-wrap: wrap; align-items: baseline; justify-content: space-between }
strong { font: 700 1.6rem var(--font-heading); font-variant-numeric: lining-nums }

.rope {
  display: flex;
  gap: 1px;
  overflow: hidden;
  width: 100%;
  height: 0.6rem;
  border-radius: 1rem;
  background: var(--border);
}

.rope div { transition: flex-grow 0.3s }
.speed { background: #d9412f }
.turnout { background: var(--primary-text) }
svg { width: 100%; max-width: 27rem; margin-inline: auto }
text { fill: var(--muted-foreground); font-size: 12px }
.axes { fill: none; stroke: var(--input) }
circle { stroke: var(--panel) }
circle + text { fill: white; font-weight: 700; cursor: default }
.unranked { font-size: 10px }
