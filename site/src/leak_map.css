.leak-map { width: 100%; max-width: 30rem; margin: 0 auto }
svg { display: block; width: 100%; overflow: visible }
figcaption { margin-top: 0.4rem; font-size: 0.85rem; text-align: center; color: var(--muted-foreground) }

.leak-tag {
  rect { fill: var(--night); stroke: var(--line); stroke-width: 2 }
  text { fill: var(--good); font-size: 24px; font-weight: 700 }

  &.leaks rect { fill: var(--bad); stroke: var(--night) }
  &.leaks text { fill: var(--night) }
}
