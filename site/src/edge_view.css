figure { width: min(100%, 46rem); margin: 0 }
svg { display: block; border-radius: 0.4rem }
figcaption { margin-top: 0.3rem; font-size: 0.8rem; text-align: center; color: var(--muted-foreground) }

path, .screw { transition: var(--pull-time) ease-in-out; transition-property: d, translate }
.housing { fill: #333e4a }
.gasket { fill: var(--gasket) }
.cover { fill: #b4bec8 }
.screw { fill: #6d7885 }
.shank { fill: #14191f66 }
text { fill: #dfe5ea; font-size: 14px; font-weight: 700 }

@media (width < 52rem) {
  text { font-size: 20px }
}
