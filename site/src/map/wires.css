.casing, .wire, .service-wire, .cable { fill: none; stroke-linecap: round; vector-effect: non-scaling-stroke }
.casing { stroke: var(--paper); stroke-width: 5; opacity: 0.7 }
.wire { stroke: var(--ink); stroke-width: 2 }
.service-wire { stroke: var(--ink); stroke-width: 1 }
.cable { stroke: var(--guy); stroke-width: 2.5 }
.anchor { fill: var(--guy); stroke: var(--paper); stroke-width: 2; paint-order: stroke }

text {
  fill: var(--ink);
  stroke: var(--paper);
  stroke-width: 3;
  stroke-linejoin: round;
  paint-order: stroke;
  font-size: 11px;
  text-anchor: middle;
}

.span.is-faulty .wire { stroke: var(--fault); stroke-dasharray: 7 5 }
.span.is-faulty text { fill: var(--fault); font-weight: 700 }

.pull { fill: var(--pull); stroke: var(--paper); stroke-width: 1.5; paint-order: stroke }
.pull.is-slight { opacity: 0.45 }

.halo { fill: transparent; stroke-width: 2 }
.butt { fill: light-dark(#6b4423, #d9a873); stroke: var(--paper); stroke-width: 2 }
.name { font-size: 13px; font-weight: 700 }
.pounds { fill: var(--pull); font-weight: 600 }

.is-tap .butt { fill: var(--paper); stroke: var(--ink); stroke-width: 2.5 }
.pole.is-faulty .halo { fill: color-mix(in srgb, var(--fault) 25%, transparent); stroke: var(--fault) }
.pole.is-faulty .name { fill: var(--fault) }

/* Only a pole's halo can be pointed at, so that a press on its label or arrow is one on the ground. */
.pole { outline: none; pointer-events: none }
.pole .halo { cursor: grab; pointer-events: all }
.pole .halo:hover { stroke: var(--chosen) }
.pole[aria-pressed="true"] .halo { stroke: var(--chosen); stroke-width: 3 }
.pole:focus-visible .halo { stroke: var(--chosen); stroke-width: 4 }
