.results {
  display: grid;
  gap: 0.8rem;
  padding: 1rem;
  border: 1px solid var(--line);
  border-radius: 1rem;
  background: var(--panel);
}

h3, p { margin: 0 }
h3 { font-size: 1.8rem; font-weight: 800 }
.tally { font-size: 1.1rem }
