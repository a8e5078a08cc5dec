svg { grid-column: 1 / -1; width: 100%; overflow: visible }
path { fill: none; stroke-linejoin: round }
text { fill: var(--muted-foreground); font-size: 12px }
circle { fill: var(--followed-line) }
.rule { stroke: #4a5a6c; stroke-dasharray: 3 4 }
.other { stroke: var(--other-line); stroke-width: 1.2 }
.followed { stroke: var(--followed-line); stroke-width: 2.5 }

.narrow {
  .other { stroke-width: 0.6 }
  .followed { stroke-width: 1.8 }
}

/* A sheet halves the size of a wide chart's labels. */
@media print {
  svg:not(.narrow) text { font-size: 19px }
}
