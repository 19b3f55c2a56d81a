.stepper { display: grid; grid-template-columns: repeat(4, 1fr); gap: 0.35rem; padding: 0; list-style: none; }
.stepper li { margin: 0; color: var(--muted-foreground); font-size: 0.88rem; }
.stepper li::before { content: ""; display: block; height: 6px; margin-bottom: 0.3rem; border-radius: 3px; background: var(--border); }
.stepper .reached::before { background: var(--stage); }
.stepper [aria-current] { color: var(--foreground); font-weight: 650; }

.overview { display: flex; flex-wrap: wrap; gap: 1rem; }
.overview > :global(:first-child) { flex: 1 1 17rem; }
.overview > :global(:nth-child(2)) { flex: 3 1 28rem; }
