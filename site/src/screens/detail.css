.stepper { display: grid; grid-template-columns: repeat(4, 1fr); gap: 0.35rem; padding: 0; list-style: none; }
.stepper li { margin: 0; color: var(--muted-foreground); font-size: 0.88rem; }
.stepper li::before { content: ""; display: block; height: 6px; margin-bottom: 0.3rem; border-radius: 3px; background: var(--border); }
.stepper .reached::before { background: var(--stage); }
.stepper [aria-current] { color: var(--foreground); font-weight: 650; }

.evidence { display: grid; grid-template-columns: repeat(auto-fit, minmax(min(100%, 30rem), 1fr)); gap: 1rem; }
.evidence > :global(.history) { grid-column: 1 / -1; }
