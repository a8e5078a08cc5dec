ol { display: grid; gap: 0.2rem; margin: 0; padding: 0; list-style: none }

li {
  display: grid;
  grid-template-columns: 1.1rem 1fr 1.9rem;
  align-items: center;
  gap: 0.4rem;
  margin: 0;
  font-size: 0.85rem;
  font-variant-numeric: tabular-nums;
  text-align: right;
}

b { color: var(--bar-number) }
.track { display: flex; height: 0.95rem; overflow: hidden; border-radius: 0.2rem; background: var(--ground) }
.track i { transition: width var(--pull-time) ease-in-out }

/* Forced colors and printers would drop these backgrounds, which are the whole picture. */
i { forced-color-adjust: none; print-color-adjust: exact }
.actual { background: #8fc4ff }
.relaxed { background: repeating-linear-gradient(135deg, var(--bad) 0 3px, #ff6b5755 3px 6px) }
.absorbed { background: var(--dirt) }

p {
  display: flex;
  flex-wrap: wrap;
  gap: 0 0.7rem;
  margin: 0.5rem 0 0;
  font-size: 0.75rem;
  color: var(--muted-foreground);

  i { display: inline-block; width: 0.65rem; height: 0.65rem; margin-right: 0.3rem }
}

/* What's behind the bars is then any color, and mustn't show through the stripes. */
@media (forced-colors: active), print {
  .track, p i { outline: 1px solid CanvasText }
  .relaxed { background-color: var(--night) }
}
