/* A reversed column stays scrolled to its end, where the latest step is. */
.scroller { display: flex; flex: 1 0 4.5rem; flex-direction: column-reverse; overflow-y: auto; contain: size }

.steps {
  display: flex;
  flex-wrap: wrap;
  align-content: start;
  gap: 0.25rem;
  margin: 0 0 auto;
  padding: 0;
  list-style: none;
  font-size: 0.8rem;
  color: var(--muted-foreground);
}

li { margin: 0; padding: 0.05rem 0.4rem; border: 1px solid var(--line); border-radius: 0.3rem }
.pull { background: var(--pull-ground) }
b { color: var(--foreground) }

/* Paper has the whole record. On the way back from it, scroll anchoring would move the record from
   where it was left, so that waits until the screen has been laid out again. */
.scroller { transition: overflow-anchor 0s 0.5s allow-discrete }

@media print {
  .scroller { display: contents; overflow-anchor: none; transition: none }
}
