li { display: grid; grid-template-columns: var(--sheet-columns); gap: 0.2rem 0.6rem; align-items: center; margin: 0; }
input { width: 100%; min-width: 0; text-align: right; font-variant-numeric: tabular-nums; }
.share { display: flex; gap: 0.5rem; align-items: center; font-variant-numeric: tabular-nums; }
p { grid-column: 2 / -1; margin: 0 0 0.2rem; font-size: 0.85rem; }
