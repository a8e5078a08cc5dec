.instruction {
  display: grid;
  grid-template-columns: minmax(0, 1fr);
  gap: 0.7rem;
  padding: 1rem;
  border: 1px solid var(--line);
  border-radius: 1rem;
  background: var(--panel);
}

h3, p, ol, li { margin: 0 }
h3 { font-size: 1.15rem }
ol { padding: 0; list-style: none; outline: none }

.pass {
  display: grid;
  grid-template-columns: 3.6rem 6rem minmax(0, 1fr) auto;
  align-items: center;
  gap: 0.3rem 0.4rem;
  padding-block: 0.55rem;
  border-top: 1px solid var(--line);
}

.bolts, .mistakes { grid-column: 2 / -1 }
p { font-size: 0.85rem; overflow-wrap: anywhere }
