.bench { display: grid; grid-template-columns: minmax(0, 1fr); gap: 1rem }

@media (48rem < width < 74rem) {
  .bench { grid-template-columns: 18rem minmax(0, 1fr) }
  .bench :global(#map), .bench :global(#proposals) { grid-column: 1 / -1 }
}

@media (width >= 74rem) {
  .bench { grid-template-columns: 18rem minmax(0, 1fr) 27rem }
  .bench :global(#proposals) { grid-column: span 2 }
}
