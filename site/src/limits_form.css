.limits {
  display: grid;
  grid-template-columns: repeat(auto-fit, minmax(8rem, 1fr));
  align-items: end;
  gap: 0.5rem 0.75rem;
}

h2 { margin: 0; padding-bottom: 0.45rem; font-size: 1rem }
label { margin: 0; gap: 0.2rem; font-size: 0.8rem }
input, select { width: 100%; min-width: 0; font-variant-numeric: tabular-nums }
.input:has(:invalid) { border-color: var(--fault) }

@media screen {
  .on-paper { display: none }
}

@media print {
  .limits { grid-template-columns: repeat(5, 1fr) }
  h2 { grid-column: 1 / -1; padding: 0 }
}
