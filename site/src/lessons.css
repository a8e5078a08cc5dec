section { display: grid; align-content: start; gap: 0.6rem; padding: 1rem; border-radius: 1rem }
h3, h4, p, ul, ol { margin: 0 }
h3 { font-size: 1.15rem }

.findings {
  border: 1px solid var(--line);
  background: var(--panel);

  ul {
    display: grid;
    grid-template-columns: repeat(auto-fit, minmax(min(100%, 15rem), 1fr));
    gap: 0.6rem;
    padding: 0;
    list-style: none;
  }

  li {
    display: grid;
    grid-template-rows: auto 1fr auto;
    gap: 0.35rem;
    margin: 0;
    padding: 0.8rem 0.9rem;
    border-radius: 0.6rem;
    background: var(--ground);
  }

  ul + h3 { margin-top: 0.4rem }
  h4 { font-size: 1rem; color: var(--bad-text) }
}

.recipe { background: #f3ecd9; color: #2a2618 }
.recipe li { margin: 0 }
.order { font-size: 1.1rem; font-weight: 700 }

/* Where a sheet ends inside nested grids, Chromium can draw one row over another. */
@media print {
  section { break-inside: avoid }
  .findings, .findings ul { display: block; break-inside: auto }
  .findings li { margin-top: 0.6rem; break-inside: avoid }
  h3 { break-after: avoid }
}
