figure { margin: 0 }
figcaption { margin-top: 0.15rem; color: var(--muted-foreground); font-size: 0.68rem; text-align: center }

svg {
  display: block;
  width: 100%;
  aspect-ratio: 15 / 14;
  border-radius: calc(var(--radius) * 0.75);
  background: light-dark(#eef4f6, #1b2529);
}

path {
  fill: none;
  stroke-linecap: round;
  stroke-linejoin: round;
  vector-effect: non-scaling-stroke;
}

text { fill: var(--ink); font-size: 10px; text-anchor: middle; dominant-baseline: central }
.side text { font-size: 5px }

.limit { fill: var(--pull); fill-opacity: 0.08; stroke: var(--pull); stroke-dasharray: 3 3 }
.span-pull { stroke: var(--ink); stroke-width: 1.5 }
.net-pull { stroke: var(--pull); stroke-width: 3 }
.hold { stroke: var(--guy); stroke-width: 2.5 }
.timber { fill: light-dark(#6b4423, #d9a873) }
.insulator { stroke: var(--chosen); stroke-width: 3 }
.earth { fill: light-dark(#8a9a4c, #6d7f45); opacity: 0.35 }

@media (prefers-reduced-motion: no-preference) {
  .standing { transition: transform 0.3s }
}
