.inspector {
  display: grid;
  gap: 0.55rem;
  padding: 0.7rem 0.75rem;
  border: 1px solid var(--border);
  border-radius: var(--radius);
  background: var(--card);
}

header { display: flex; align-items: baseline; gap: 0.6rem }
h2, p { margin: 0 }
h2 { font-size: 1.2rem }

.diagrams { display: grid; grid-template-columns: 1fr 1fr; gap: 0.5rem; max-width: 24rem }
.verdict { display: grid; gap: 0.15rem }
.pull-figure { color: var(--pull) }
.guy-figure { color: var(--guy) }
.actions { display: flex; flex-wrap: wrap; gap: 0.4rem }
