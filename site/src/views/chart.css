.chart { display: block; width: 100%; max-height: 22rem; overflow: visible }
text { font-size: 13px; fill: var(--muted-foreground); dominant-baseline: central }
.rule { stroke: var(--border) }
.tick { text-anchor: end }
.year, .suspect { text-anchor: middle }

.before { color: var(--odd) }
.after { color: var(--mended) }
.partner { opacity: 0.55 }
circle { fill: currentColor }

polyline, path {
  fill: none;
  stroke: currentColor;
  stroke-width: 2.5;
  stroke-linecap: round;
  stroke-linejoin: round;
}

.before polyline { stroke-width: 2; stroke-dasharray: 4 5 }
.odd { stroke: var(--odd); stroke-width: 1.4; stroke-dasharray: 4 4 }
.mended { stroke: var(--mended); stroke-width: 1.8 }
.neighbor { stroke: var(--bark); stroke-width: 1.2; opacity: 0.6 }

.name, .suspect { font-weight: 700; paint-order: stroke; stroke: var(--card); stroke-width: 4 }
.name { fill: var(--mended) }
.suspect { fill: var(--odd) }
