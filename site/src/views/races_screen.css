.desk { display: grid; grid-template-columns: minmax(0, 1fr); align-items: start; gap: 1rem }
.panel > header > .count { flex-basis: auto }
nav { overflow-y: auto; max-height: 10rem; margin-inline: -0.5rem }

nav button {
  display: flex;
  align-items: center;
  gap: 0.3rem;
  width: 100%;
  padding: 0.3rem 0.5rem;
  border-radius: var(--radius);
  text-align: start;
  white-space: normal;
}

nav button:hover { background: var(--secondary) }
nav button[aria-current] { background: var(--highlight); font-weight: 600 }
nav small { flex: none; margin-inline-start: auto; color: var(--muted-foreground); font-weight: 400 }
.swatch { flex: none }
.title { overflow-wrap: anywhere }

@media (min-width: 68rem) {
  .desk { grid-template-columns: 18rem minmax(0, 1fr) }
  nav { max-height: calc(100dvh - 12rem) }
}
