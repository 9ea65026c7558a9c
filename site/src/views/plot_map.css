.map { display: block; width: 100%; max-height: 20rem }

text {
  font-size: 10.5px;
  text-anchor: middle;
  fill: var(--muted-foreground);
  stroke: var(--card);
  stroke-width: 3;
  paint-order: stroke;
}

.trunk { fill: var(--wood); stroke: var(--bark); stroke-width: 1.5 }
.ring, .blank, .dead { fill: none; stroke: var(--bark) }
.ring { stroke-width: 0.6; opacity: 0.7 }
.outside, .blank { stroke-width: 1.2; stroke-dasharray: 2 2.5; opacity: 1 }
.dead { stroke-width: 2; stroke-linecap: round }

.marked circle, .marked .dead { stroke: var(--odd) }
.marked .trunk { fill: color-mix(in srgb, var(--odd) 35%, var(--card)) }
.marked text { fill: var(--odd); font-weight: 700 }

.move {
  fill: none;
  stroke: var(--mended);
  stroke-width: 2.4;
  stroke-linecap: round;
  stroke-linejoin: round;
}
