.toolbox { display: flex; flex-direction: column; gap: 0.6rem }

section {
  display: grid;
  gap: 0.55rem;
  padding: 0.85rem 1rem;
  border: 1px solid var(--line);
  border-radius: 0.8rem;
  background: var(--panel);
}

.inspection { display: flex; align-items: center; justify-content: space-between }
h2 { margin: 0; font-size: 1rem }
p { margin: 0 }

.work-order {
  gap: 0.2rem;
  border: 0;
  background: #f3ecd9;
  color: #2a2618;

  h2 { font-size: 0.75rem; letter-spacing: 0.1em; text-transform: uppercase; color: #6d6138 }
  strong { white-space: nowrap }
}

.record { display: flex; flex: 1; flex-direction: column }
.elsewhere { display: flex; flex-wrap: wrap; justify-content: space-around }
.large { min-height: 3rem; font-size: 1.05rem }

output { font-size: 2rem; font-weight: 700; line-height: 1; font-variant-numeric: tabular-nums }
output small { display: inline; font-size: 1rem; font-weight: 400; color: var(--muted-foreground) }
.segmented button { min-width: 3rem }
input[type="range"] { width: 100% }

@media (height < 47rem), (width < 52rem) {
  .setting > svg { display: none }
}

/* On a phone, the tools go above and below the cover in the order that they're used. */
@media (width < 52rem) {
  .toolbox { display: contents }
  .work-order, .inspection { order: -1; padding-block: 0.55rem }
}
