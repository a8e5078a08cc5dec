.transport {
  position: sticky;
  top: 0;
  z-index: 1;
  display: flex;
  flex-wrap: wrap;
  align-items: center;
  gap: 0.4rem 0.5rem;
  margin-block: -0.4rem;
  padding-block: 0.4rem;
  background: var(--ground);

  input { flex: 1 1 8rem; width: auto; min-width: 0 }
}

.play { width: 6.2rem }
.counter { min-width: 6rem; margin: 0; font-variant-numeric: tabular-nums }

.sides { display: grid; grid-template-columns: repeat(2, minmax(0, 1fr)); gap: 0.8rem }

section {
  display: grid;
  grid-template-columns: minmax(0, 4fr) minmax(0, 3fr);
  align-content: start;
  align-items: center;
  gap: 0.4rem 0.8rem;
  padding: 0.8rem 1rem;
  border: 1px solid var(--line);
  border-radius: 1rem;
  background: var(--panel);
}

header { display: flex; grid-column: 1 / -1; align-items: center; justify-content: space-between; gap: 0.5rem }
h3 { margin: 0; font-size: 1.05rem }
svg[viewBox] { overflow: visible }
.caption { grid-column: 1 / -1; min-height: 1lh; margin: 0 }

footer { display: flex; flex-wrap: wrap; align-items: center; justify-content: space-between; gap: 0.4rem 1rem; margin-top: -0.3rem }
label { display: flex; align-items: center; gap: 0.5rem; font-size: 0.8rem; font-weight: 400; color: var(--muted-foreground) }
select { width: auto }

.trail { fill: none; stroke: var(--amber); stroke-width: 3.5; stroke-linecap: round }
.tip { fill: var(--amber) }

@media (width < 76rem) {
  .caption { min-height: 2lh }
}

/* The two replays stay beside each other on a narrow screen, and each stacks its parts. */
@media (width < 60rem) {
  section { grid-template-columns: minmax(0, 1fr) }
}

@media (width < 34rem) {
  .sides { gap: 0.35rem }
  section { padding: 0.5rem; border-radius: 0.7rem }
  header { flex-direction: column; align-items: start; gap: 0.2rem }
  h3 { font-size: 0.95rem }
  .caption { min-height: 4lh; font-size: 0.8rem }
}

@media print {
  .sides { break-inside: avoid }
}
