.crops .soil { fill: light-dark(#f1e6c0, #37331f) }
.pasture .soil { fill: light-dark(#dfebc6, #263322) }
.woods .soil { fill: light-dark(#c9dfba, #1c2d22) }
.yard .soil { fill: light-dark(#ecf1d8, #2b3326) }
.unknown .soil { fill: light-dark(#ecf1d8, #2b3326) }
.verge .soil { fill: light-dark(#f6f3e6, #2b2c28) }

.texture { fill: none }
.crops .texture { fill: url(#rows) }
.pasture .texture, .yard .texture { fill: url(#tufts) }
.woods .texture { fill: url(#trees) }

.furrow { stroke: light-dark(#e6d7a4, #423d25); stroke-width: 3 }
.tuft { fill: none; stroke: light-dark(#bcd09c, #3d4d35); stroke-width: 1.3; stroke-linecap: round }
.tree { fill: light-dark(#b6d3a6, #233a2b); stroke: light-dark(#a7c897, #2b4533) }
.hatch { stroke: var(--fault); stroke-width: 2; opacity: 0.3 }

.unmapped { fill: url(#unmapped) }
.void { fill: color-mix(in srgb, var(--unmapped) 22%, var(--paper)) }
.mesh { stroke: var(--unmapped); opacity: 0.6 }

.boundary {
  fill: transparent;
  stroke: light-dark(#8f8a72, #77786a);
  stroke-dasharray: 9 3 2 3;
  stroke-linejoin: round;
  vector-effect: non-scaling-stroke;
  transition: fill 0.2s;
}

.boundary.is-needed {
  fill: color-mix(in srgb, var(--needed) 7%, transparent);
  stroke: var(--needed);
  stroke-width: 1.5;
  stroke-dasharray: none;
}

.boundary.is-refused { fill: url(#hatch) }

.way path { fill: none; stroke-linecap: round }
.road .edge { stroke: light-dark(#8b8e92, #6c7075) }
.road .surface { stroke: light-dark(#bfc2c5, #4a4e53) }
.driveway .edge { stroke: light-dark(#b3a180, #74684f) }
.driveway .surface { stroke: light-dark(#d9cbaf, #574e3c) }
.creek .edge { stroke: light-dark(#7fb4cf, #3c6f8a) }
.creek .surface { stroke: light-dark(#b2d8ea, #24485c) }

.pond {
  fill: light-dark(#b2d8ea, #24485c);
  stroke: light-dark(#7fb4cf, #3c6f8a);
  stroke-width: 2;
  stroke-linejoin: round;
}

.building { fill: light-dark(#c98f76, #8d5d49); filter: drop-shadow(2px 3px 1px #0004) }
.roof-shade { fill: #0002 }

.existing-line {
  stroke: var(--ink);
  stroke-width: 1.5;
  stroke-dasharray: 7 4;
  opacity: 0.55;
  vector-effect: non-scaling-stroke;
}

.service-area {
  fill: color-mix(in srgb, currentColor 12%, transparent);
  stroke: currentColor;
  stroke-width: 1.5;
  stroke-dasharray: 4 4;
  color: var(--fault);
  vector-effect: non-scaling-stroke;
}

.service-area.is-served { color: var(--clear); stroke-dasharray: none }
.meter { fill: #ffd23d; stroke: #6b5200; stroke-linejoin: round }

text { text-anchor: middle; dominant-baseline: central }
.way-name { fill: light-dark(#3d4044, #dcdee0); font-size: 13px; letter-spacing: 1px }

.parcel-label { fill: light-dark(#66624e, #b3b19f) }
.parcel-label.is-needed { fill: var(--needed); font-weight: 700 }
.owner { font-family: Georgia, serif; font-size: 15px; font-style: italic }
.verge-owner { font-family: Georgia, serif; font-size: 11px; font-style: italic }
.parcel-number { font-size: 10px; font-weight: 400 }
