.totals {
  display: grid;
  grid-template-columns: repeat(4, 1fr);
  overflow: hidden;
  border: 1px solid var(--border);
  border-radius: var(--radius);
  background: var(--card);
}

.totals a {
  display: grid;
  padding: 0.45rem 0;
  color: var(--muted-foreground);
  font-size: 0.75rem;
  text-align: center;
  text-decoration: none;
  outline-offset: -2px;
}

.totals a:hover { background: var(--muted) }
.totals strong { color: var(--foreground); font-size: 1.3rem; line-height: 1.25 }

.warnings {
  --tone: var(--fault);
  padding: 0.55rem 0.75rem;
  border-radius: var(--radius);
  background: color-mix(in srgb, var(--tone) 10%, var(--background));
}

.warnings.is-clear { --tone: var(--clear) }

h2 { display: flex; align-items: center; gap: 0.4rem; margin: 0; color: var(--tone); font-size: 0.95rem }
ul { margin: 0; padding: 0; list-style: none }
li { margin: 0.3rem 0 0 }
li span { margin-inline-end: 0.4em }

@media screen {
  ul { max-height: 8.5rem; overflow-y: auto }
}
