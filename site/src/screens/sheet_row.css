li { display: grid; grid-template-columns: var(--sheet-columns); gap: 0.2rem var(--sheet-gap); align-items: center; margin: 0; }
input { width: 100%; min-width: 0; text-align: right; font-variant-numeric: tabular-nums; }
.share { display: flex; gap: 0.5rem; align-items: center; font-variant-numeric: tabular-nums; }
p { grid-column: 2 / -1; margin: 0 0 0.2rem; font-size: 0.85rem; }

@media (max-width: 25rem) {
  input { padding-inline: 0.3rem; }
  .share { --avocado-size: 0.8rem; flex-direction: column; gap: 0; line-height: 1.1; }
}
