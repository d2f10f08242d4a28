.lead-field { display: grid; grid-template-columns: auto 5rem 1fr; align-items: center; gap: 0.5rem }
label { margin: 0 }
input { width: 100%; min-width: 0; font-variant-numeric: tabular-nums }
small { line-height: 1.2 }
