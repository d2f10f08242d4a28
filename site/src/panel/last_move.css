.last-move { padding: 0 0.25rem }
h2 { margin: 0; font-size: 0.95rem }
ul { margin: 0; padding: 0; font-variant-numeric: tabular-nums; list-style: none }
li { margin: 0.2rem 0 0 }
em { font-style: normal; font-weight: 600 }
.owner { color: var(--needed); font-weight: 600 }
