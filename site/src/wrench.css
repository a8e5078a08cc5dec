.shaft { fill: #d5dbe1; stroke: #56616d; stroke-width: 1.5 }
.ratchet { fill: #2a323b; stroke: #8b96a2; stroke-width: 3 }
line { stroke: #27313c; stroke-width: 1.5 }
.collar { fill: #56616d }
.grip { fill: var(--amber) }
.knurl { stroke: #0004; stroke-width: 4; stroke-linecap: round }
