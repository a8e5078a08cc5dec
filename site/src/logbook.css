.logbook { margin-top: 0.8rem; padding: 1rem; border: 1px solid var(--line); border-radius: 1rem }
h2 { margin: 0 0 0.5rem; font-size: 1rem }
