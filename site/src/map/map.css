.map {
  position: relative;
  container-type: inline-size;
  width: 100%;
  aspect-ratio: 14 / 9;
  overflow: hidden;
  background: var(--muted);
}

#land, #plan { position: absolute; width: 100%; height: 100%; user-select: none }

#plan {
  touch-action: none;
  outline: none;
}

#plan.is-adding { cursor: crosshair }
#plan.is-dragging, #plan.is-dragging :global(*) { cursor: grabbing }

.clear-ground { stroke: var(--clear); stroke-width: 3.6; stroke-linecap: round; opacity: 0.6 }

.scale-bar {
  position: absolute;
  bottom: 0.6rem;
  left: 0.6rem;
  display: flex;
  align-items: center;
  gap: 0.6rem;
  padding: 0.25rem 0.6rem;
  border-radius: var(--radius);
  background: color-mix(in srgb, var(--paper) 85%, transparent);
  color: var(--ink);
  font-size: 0.72rem;
  pointer-events: none;
}

.north { display: flex; align-items: center; gap: 0.15rem; font-weight: 700 }
.ruler { border-bottom: 2px solid; line-height: 1.3; text-align: center; white-space: nowrap }

@media screen {
  .map { max-height: max(20rem, 100dvh - 7.5rem) }
  #land { contain: strict; will-change: transform }
}

@media screen and (max-width: 36rem) {
  .scale-bar { bottom: 0.2rem; left: 0.2rem; padding: 0 0.3rem; font-size: 0.6rem }
}

@media print {
  .map :global(button) { display: none }
}
