.orchard { display: grid; flex: 1; gap: 0.6rem; min-width: 0; }
.orchard > :global(*) { margin: 0; }
header { display: grid; grid-template-columns: 1fr auto; gap: 0.1rem 0.5rem; align-items: baseline; }
header p { margin: 0; font-size: 0.85rem; overflow-wrap: anywhere; }
h3 { grid-column: 1 / -1; margin: 0 1.6rem 0 0; font-size: 1.05rem; overflow-wrap: anywhere; }
h3 a { color: inherit; text-decoration-color: var(--input); }
.crop { font-weight: 600; white-space: nowrap; }

.figures { display: flex; justify-content: space-between; max-width: 19rem; margin: 0; }
.figures dt { color: var(--muted-foreground); font-size: 0.75rem; }
.figures dd { margin: 0; font-size: 1.15rem; font-weight: 650; font-variant-numeric: tabular-nums; }
.figures .short dd { color: var(--weak-text); }
.figures .short dd::after { content: "▾" / "below the limit"; margin-left: 0.15em; font-size: 0.8em; }

.facts { display: grid; gap: 0.2rem; margin: 0; padding: 0; font-size: 0.88rem; }
.facts li { display: flex; gap: 0.45rem; align-items: center; margin: 0; }
.facts .warning { font-weight: 600; }
