.stage {
  display: grid;
  justify-items: center;
  align-content: space-between;
  gap: 0.25rem;
  padding: 0.9rem 1.25rem;
  overflow: clip;
  border: 1px solid var(--line);
  border-radius: 1rem;
  background:
    radial-gradient(closest-side at 50% 44%, #ffffff12, transparent),
    linear-gradient(#ffffff07 1px, transparent 0) 50% / 2rem 2rem,
    linear-gradient(90deg, #ffffff07 1px, transparent 0) 50% / 2rem 2rem,
    var(--panel);
}

header { display: flex; align-items: start; justify-content: space-between; gap: 1rem; width: 100% }
label { flex: none }
.commentary { flex: 1; margin: 0; font-size: 1.1rem }

.advice {
  width: 100%;
  margin: 0.2rem 0 0;
  padding: 0.3rem 0.7rem;
  border-radius: 0.5rem;
  background: var(--advice-ground);
  color: var(--advice-text);
  font-weight: 600;
}

/* The legend keeps its place while it's hidden, so that the cover doesn't jump. */
.key:not(.is-on) { visibility: hidden }

.plan {
  position: relative;
  width: min(100%, max(22rem, 100dvh - var(--rest-of-page, 20.5rem)));

  svg { display: block; overflow: visible; pointer-events: none }
}

.advice + .plan { --rest-of-page: 22.8rem }

.bolt {
  position: absolute;
  width: 14%;
  height: 14%;
  min-height: 0;
  padding: 0;
  translate: -50% -50%;
  border-radius: 50%;
  background: none;
  cursor: pointer;
  touch-action: manipulation;

  &.next { box-shadow: 0 0 0 4px var(--good), 0 0 1.4rem 0.4rem var(--good) }
  &:hover, &:focus-visible { outline: 3px solid var(--amber); outline-offset: -2px }
}

.click-tag {
  rect { fill: #11382d; stroke: var(--good); stroke-width: 1.2 }
  text { fill: #b8f5df; font-size: 15px; font-weight: 700 }
}

.wrench {
  opacity: 0;
  filter: drop-shadow(0 8px 6px #0008);
  animation: swing var(--pull-time) ease-in-out, linger 1.3s;
}

.click-ring, .click-word { opacity: 0; animation: pop 0.7s var(--pull-time) ease-out }
.click-ring { fill: none; stroke: var(--amber); stroke-width: 5 }

.click-word {
  fill: #fff;
  stroke: var(--night);
  stroke-width: 6;
  paint-order: stroke;
  font-size: 24px;
  font-weight: 800;
  font-style: italic;
}

@keyframes swing { from { rotate: var(--swing) } }
@keyframes linger { 0%, 70% { opacity: 1 } }
@keyframes pop { 0%, 45% { opacity: 1 } to { scale: 1.45 } }

/* The commentary may wrap here, and the bolts mustn't move under the pointer when it does. */
@media (52rem <= width < 72rem) {
  .commentary { min-height: 2lh }
}

@media (width < 52rem) {
  .stage { padding: 0.75rem 0.5rem }
  header { flex-wrap: wrap; justify-content: center; gap: 0.4rem 1.5rem }
  .commentary { flex-basis: 100%; order: 1; font-size: 0.9rem; text-align: center }
  .key:not(.is-on) { display: none }
  .advice { box-sizing: content-box; width: calc(100% - 1.4rem); min-height: 2lh }
}
