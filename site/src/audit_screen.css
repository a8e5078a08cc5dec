.audit { display: grid; grid-template-columns: minmax(0, 1fr); gap: 0.8rem; padding-top: 0.6rem }

header { display: flex; flex-wrap: wrap; align-items: center; gap: 0.5rem }
hgroup { flex: 1 1 24rem }
hgroup h2 { margin: 0; font-size: 1.35rem; outline: none }
hgroup p { margin: 0; color: var(--muted-foreground) }

.sheets { display: grid; grid-template-columns: 25rem minmax(0, 1fr); align-items: start; gap: 0.8rem }

@media (width < 52rem) {
  .sheets { grid-template-columns: minmax(0, 1fr) }
}
