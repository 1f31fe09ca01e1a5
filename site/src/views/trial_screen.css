.bench { display: grid; grid-template-columns: minmax(0, 1fr); gap: 1rem }

@media (min-width: 48rem) {
  .bench { grid-template-columns: 18rem minmax(0, 1fr) }
}
