.next-pole { color: var(--chosen); pointer-events: none }
.is-faulty { color: var(--fault) }

.reach, path {
  fill: none;
  stroke: currentColor;
  stroke-width: 1.5;
  stroke-dasharray: 5 5;
  vector-effect: non-scaling-stroke;
}

.reach { fill: color-mix(in srgb, currentColor 6%, transparent) }
.preview circle { fill: currentColor; stroke: var(--paper); stroke-width: 2 }

text {
  fill: currentColor;
  stroke: var(--paper);
  stroke-width: 3;
  paint-order: stroke;
  font-size: 12px;
  font-weight: 700;
}
