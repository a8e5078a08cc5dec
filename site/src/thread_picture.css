svg { display: block; width: 100% }
.steel { stroke: #2b333c; stroke-width: 1.2; stroke-linejoin: round }

.dirt { transition: opacity 0.7s, translate 0.7s ease-in }
.brushed { opacity: 0; translate: 0 3rem }
.gritty circle { fill: #b79a62; stroke: #3d2f18; stroke-width: 0.8 }
.gritty circle:nth-child(3n) { fill: #4a3b26 }
.rusty circle { fill: #a4481b; opacity: 0.45 }
.rusty circle:nth-child(3n) { fill: #5f2a10 }

@media (prefers-reduced-motion: reduce) {
  .dirt { transition: none }
}
