.bench { display: grid; grid-template-columns: minmax(0, 1fr); gap: 1rem }

@media (48rem < width < 74rem) {
  .bench { grid-template-columns: 18rem minmax(0, 1fr) 50% }
  .bench :global(#ladder), .bench :global(#map) { grid-column: span 2 }
  .bench :global(#proposals) { grid-area: 3 / 1 / 4 / -1 }
}

@media (width >= 74rem) {
  .bench { grid-template-columns: 18rem minmax(0, 1fr) 27rem }
  .bench :global(#proposals) { grid-column: span 2 }
}
