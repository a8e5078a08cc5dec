.help { width: 38rem; max-width: calc(100vw - 1rem) }
h2 { outline: none }
ul { display: grid; gap: 0.6rem; padding: 0; list-style: none }
strong { color: var(--amber-text) }
