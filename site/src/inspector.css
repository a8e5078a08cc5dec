.inspector { width: 38rem; max-width: calc(100vw - 1rem) }
.tab { display: block; min-width: 1.4rem; text-align: center }
.seen::after { content: "✓"; margin-left: 0.15em; font-size: 0.75em; color: var(--muted-foreground) }

.lens {
  display: grid;
  place-items: center;
  aspect-ratio: 600 / 220;
  overflow: hidden;
  border-radius: 0.7rem;
  background: var(--lens-ground);

  p { padding: 1rem; text-align: center }
}

.finding {
  display: flex;
  align-items: center;
  justify-content: space-between;
  gap: 1rem;
  min-height: 3rem;
  margin-top: 0.6rem;

  p { margin: 0 }
  button { flex: none }
}
