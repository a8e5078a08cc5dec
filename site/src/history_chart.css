svg { grid-column: 1 / -1; width: 100%; overflow: visible }
path { fill: none; stroke-linejoin: round }
text { fill: var(--muted-foreground); font-size: 12px }
circle { fill: var(--amber) }
.rule { stroke: #4a5a6c; stroke-dasharray: 3 4 }
.other { stroke: #8fc4ff4d; stroke-width: 1.2 }
.followed { stroke: var(--amber); stroke-width: 2.5 }

.narrow {
  .other { stroke-width: 0.6 }
  .followed { stroke-width: 1.8 }
}

/* Pale lines would be lost on white, and a sheet halves the size of a wide chart's labels. */
@media print {
  svg { --amber: #c27c00 }
  .other { stroke: #3b82d959 }
  svg:not(.narrow) text { font-size: 19px }
}
