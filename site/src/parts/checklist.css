.checklist { display: grid; grid-template-columns: repeat(3, minmax(0, 1fr)); gap: 0.6rem; margin: 0; }
.checklist > div { --tone: var(--weak); padding: 0.7rem; border-radius: var(--radius); background: color-mix(in oklab, var(--tone) 10%, var(--card)); }
.checklist > .met { --tone: var(--mature); }
dt { color: var(--muted-foreground); font-size: 0.82rem; }
dd { margin: 0; }
.figure { font-size: 1.55rem; font-weight: 650; font-variant-numeric: tabular-nums; }
.limit { display: flex; gap: 0.3rem; align-items: center; color: var(--weak-text); font-size: 0.82rem; }
.met .limit { color: var(--primary-text); }

@media (max-width: 28rem) {
  .checklist { gap: 0.35rem; }
  .checklist > div { padding: 0.5rem 0.4rem; }
  .figure { font-size: 1.3rem; }
  dt, .limit { font-size: 0.76rem; }
  .limit :global(svg) { display: none; }
}
