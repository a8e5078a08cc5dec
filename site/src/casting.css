.housing { fill: #333e4a; filter: drop-shadow(0 14px 18px #000a) }
.gasket-edge { fill: var(--gasket) }
.flange-edge { fill: #4a5561 }
.dome-shadow { fill: #1c242d55; filter: blur(4px) }
.dome { stroke: #6b7682; stroke-width: 1.5 }
.rib { fill: #dbe1e7; stroke: #7f8a96; stroke-width: 1.2; stroke-linejoin: round }
.stamp { fill: var(--cast-number); font-size: 27px; font-weight: 700 }
.washer { fill: #c9d0d7; stroke: #5d6874; stroke-width: 1.5 }

.head {
  transition: rotate var(--pull-time) ease-in-out;

  path { stroke: #14191f; stroke-width: 1.5; stroke-linejoin: round }
  circle { fill: #ffffff14; stroke: #ffffff2b }
  line { stroke: var(--amber); stroke-width: 4.5; stroke-linecap: round }
}

.vial { fill: #a9d94a; stroke: #27313c; stroke-width: 6 }
.bubble { fill: #f6ffdc; stroke: #5f8a17; stroke-width: 1.5; transition: var(--pull-time) ease-in-out }
.sight { fill: none; stroke: #27313c; stroke-width: 1.5 }
