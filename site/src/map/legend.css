.legend {
  display: flex;
  flex-wrap: wrap;
  gap: 0.15rem 1rem;
  margin: 0;
  padding: 0;
  color: var(--muted-foreground);
  font-size: 0.78rem;
}

li { display: flex; align-items: center; gap: 0.3rem; margin: 0 }

.pull { fill: var(--pull) }
.bracing { fill: var(--guy) }
.fault { fill: var(--fault); stroke: var(--fault) }
.needed { fill: var(--needed); stroke: var(--needed) }
.unmapped { fill: var(--unmapped); fill-opacity: 0.2; stroke: var(--unmapped) }
.service { fill: var(--clear); stroke: var(--clear) }
.fault, .needed, .service { fill-opacity: 0.2; stroke-width: 1.5 }
.service-wire { stroke: var(--ink) }
.existing { stroke: var(--ink); stroke-width: 1.5; stroke-dasharray: 6 3; opacity: 0.55 }
