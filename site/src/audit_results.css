.results {
  display: grid;
  grid-template-columns: minmax(0, 4fr) minmax(0, 3fr);
  align-items: start;
  gap: 0.8rem 1.2rem;
  padding: 1rem;
  border: 1px solid var(--line);
  border-radius: 1rem;
  background: var(--panel);
  outline: none;
}

h3, h4, p { margin: 0 }
h3 { font-size: 1.8rem; font-weight: 800 }
h4 { font-size: 1rem }
.finding { grid-column: 1 / -1 }
.tally { font-size: 1.1rem }
.damage { margin-top: 0.3rem; font-weight: 700 }
.finding .damage { font-size: 1.1rem; color: var(--amber-text) }

.remedy {
  display: flex;
  flex-wrap: wrap;
  grid-column: 1 / -1;
  align-items: center;
  gap: 0.6rem 1rem;
  padding: 0.8rem 0.9rem;
  border-radius: 0.6rem;
  background: #f3ecd9;
  color: #2a2618;

  .words { flex: 1 1 18rem }
  .damage { color: #8f2a14 }
}

.parts { display: grid; gap: 0.6rem }
.parts > p { font-size: 0.85rem }
article { display: grid; gap: 0.45rem; padding: 0.8rem 0.9rem; border-radius: 0.6rem; background: var(--ground) }
header { display: flex; align-items: center; justify-content: space-between; gap: 0.5rem }

@media (width < 70rem) {
  .results { grid-template-columns: minmax(0, 1fr) }
}
