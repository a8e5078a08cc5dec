.plate { fill: #0b1a2b; stroke: #2c5480; stroke-width: 2 }
.groove { fill: none; stroke: #1b3450 }

.spot {
  fill: none;
  stroke: var(--bad);
  transition: var(--pull-time) ease-in-out;
  transition-property: stroke, stroke-width;

  &.holds { stroke: var(--good) }
}

.scar { stroke: #fff; stroke-width: 4; stroke-linecap: round; filter: drop-shadow(0 0 2px #000) }
.position { fill: #9db9d8; font-size: 22px; font-weight: 700 }
.position.in-dial { fill: #fff; font-size: 42px }
.dial { fill: #0e141b; stroke: #1b3450; stroke-width: 8 }
.dial.dirty { fill: var(--dirt) }

.needle {
  fill: none;
  stroke: #8fc4ff;
  stroke-width: 8;
  stroke-dasharray: 100;
  transition: stroke-dashoffset var(--pull-time) ease-in-out;
}

.force { fill: #fff; font-size: 24px; font-weight: 700 }

.change {
  fill: var(--amber-text);
  stroke: var(--panel);
  stroke-width: 7;
  paint-order: stroke;
  font-size: 22px;
  font-weight: 800;

  &.loss { fill: var(--bad-text) }
  &.enlarged { font-size: 39px; letter-spacing: -0.04em }
}

.legend {
  display: flex;
  flex-wrap: wrap;
  justify-content: center;
  gap: 0.1rem 1rem;
  margin: 0;
  padding: 0;
  list-style: none;
  font-size: 0.8rem;
  color: var(--muted-foreground);

  li { margin: 0 }

  /* The drawing keeps its colors when they're forced or printed, so its marks have to. */
  li::before { margin-right: 0.3em; forced-color-adjust: none; print-color-adjust: exact }
  .holds::before { content: "■"; color: var(--good) }
  .open::before { content: "■"; color: var(--bad) }
  .scarred::before { content: "✕"; color: #fff }
  .dirty::before { content: "●"; color: var(--dirt) }
}

/* A mark that's too pale for the page brings the drawing's dark ground, if --needs-ground is 1. */
.legend li::before {
  padding-inline: calc(0.25em * var(--needs-ground, 0));
  border-radius: 0.2rem;
  background: color-mix(in srgb, var(--night) calc(100% * var(--needs-ground, 0)), transparent);
}

/* The page may then be white, as this mark is. */
@media (forced-colors: active) {
  .legend .scarred { --needs-ground: 1 }
}

@media print {
  .legend :is(.holds, .open, .scarred) { --needs-ground: 1 }

  /* A sheet on its side has the smallest dials. */
  .position, .change { font-size: 24px }
}
