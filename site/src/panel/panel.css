.panel { display: flex; flex-direction: column; gap: 0.75rem; font-size: 0.875rem }

.introduction { display: grid; gap: 0.6rem; padding: 0.5rem 0.25rem }
h2, p { margin: 0 }
h2 { font-size: 1rem }
.pull-word { color: var(--pull) }
.guy-word { color: var(--guy) }

/* The panel takes its height from the map, so that nothing shifts while a pole is dragged. */
@media screen and (min-width: 60.01rem) {
  .panel { grid-row: span 2; contain: size; overflow-y: auto; scrollbar-width: thin }
  .panel > :global(*) { flex: none }
}
