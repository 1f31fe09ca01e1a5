section { padding: 2rem 1.25rem 0 }
h2 { font-size: 1.2rem }

dl {
  display: grid;
  grid-template-columns: repeat(auto-fill, minmax(min(20rem, 100%), 1fr));
  gap: 0.9rem 3rem;
  margin-block: 0.75rem 1.25rem;
}

dl div { display: block }
dt { color: inherit; font-weight: 600 }
