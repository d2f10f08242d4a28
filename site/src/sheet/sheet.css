.sheet {
  display: grid;
  grid-template-columns: minmax(0, 3fr) minmax(0, 2fr);
  gap: 2.25rem 2rem;
  padding: 2rem 1rem 3rem;
}

.full { grid-column: 1 / -1 }

section { scroll-margin-top: 1rem }
header { display: flex; align-items: end; justify-content: space-between; gap: 1rem; margin-bottom: 0.75rem }
h2, header p { margin: 0 }
header p { color: var(--muted-foreground); font-size: 0.875rem }

/* Cells wrap, so that a long warning is never cut off. */
.sheet :global(td), .sheet :global(td div) { white-space: normal }

@media screen and (min-width: 82rem) {
  .full :global(td:nth-last-child(n + 3)), .full :global(td:nth-last-child(n + 3) div) { white-space: nowrap }

  /* A county's names for owners can be long. */
  .sheet .full :global(td:nth-child(5)), .sheet .full :global(td:nth-child(5) div) { min-width: 10.5rem; white-space: normal }
}

@media print, (max-width: 60rem) {
  .sheet { grid-template-columns: minmax(0, 1fr) }
}

@media print {
  .sheet :global(:is(th, td)) { height: auto; padding: 0.25rem 0.4rem; font-size: 0.72rem }
  .sheet :global(th button) { margin: 0; padding: 0; font-size: inherit }
  .sheet :global(th svg) { display: none }
  section:not(.full) { break-inside: avoid }
}
