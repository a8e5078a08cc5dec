.leak-test { width: 56rem; max-width: calc(100vw - 1rem) }
.rig { display: grid; grid-template-columns: minmax(0, 1fr) 17rem; gap: 1.5rem; align-items: center }
.waiting { visibility: hidden }
.readout { display: grid; gap: 0.6rem }

.tank { display: block; width: 100%; max-height: 78dvh; border-radius: 0.7rem; background: #0a1622 }
.water { fill: #1479c959 }
.source { fill: var(--bad); stroke: #fff; stroke-width: 2 }
.air { fill: #d9f1ff59; stroke: #f0faff; stroke-width: 2; animation: rise 1s linear infinite }

.gauge {
  width: 10.5rem;
  margin-inline: auto;
  fill: #1d252e;

  .face { fill: #f4f1e8; stroke: #7d8894; stroke-width: 8 }
  line { stroke: #1d252e; stroke-width: 2 }
  text { font-size: 17px; font-weight: 700 }
  .reading { font-size: 20px }
  .pointer { fill: #d5341d; transition: rotate 90ms linear }
}

.verdict {
  min-height: 7.5rem;
  text-align: center;

  h2 { margin: 0.4rem 0; font-size: 1.9rem }
  p { margin: 0 }
}

@keyframes rise {
  from { opacity: 0 }
  20%, 70% { opacity: 1 }
  to { opacity: 0; translate: 0 -70px }
}

@media (width < 44rem) {
  .rig { grid-template-columns: minmax(0, 1fr); gap: 0.6rem }
  .gauge { width: 6rem }
  .verdict { min-height: 6rem }
}

@media (prefers-reduced-motion: reduce) {
  .air { animation: none }
}
