.debrief { display: grid; grid-template-columns: minmax(0, 1fr); gap: 0.8rem; padding-top: 0.6rem }

header { display: flex; flex-wrap: wrap; align-items: center; gap: 0.5rem }
hgroup { flex: 1 1 24rem }
hgroup h2 { margin: 0; font-size: 1.35rem; outline: none }
hgroup p { margin: 0; color: var(--muted-foreground) }

.lessons { display: grid; grid-template-columns: minmax(0, 1fr) 23rem; align-items: start; gap: 0.8rem }

@media (width < 52rem) {
  .lessons { grid-template-columns: minmax(0, 1fr) }
}

/* Where a sheet ends inside nested grids, Chromium can draw one row over another. */
@media print {
  .debrief, .lessons { display: flex; flex-direction: column; align-items: stretch }
}
