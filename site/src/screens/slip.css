.slip { width: min(36rem, 100% - 1.5rem); }
header { --avocado-size: 3.2rem; display: flex; gap: 1rem; justify-content: start; align-items: center; }
header :is(p, h2) { margin: 0; overflow-wrap: anywhere; }
h2 { font-family: var(--font-heading); font-size: 1.6rem; }
.stamp { color: var(--primary-text); font-size: 0.8rem; font-weight: 700; letter-spacing: 0.08em; text-transform: uppercase; }
.facts { display: grid; grid-template-columns: 1fr 1fr; gap: 0.6rem; margin: 1rem 0; }
dt { color: var(--muted-foreground); font-size: 0.82rem; }
dd { margin: 0; font-weight: 600; }
ol { columns: 13rem; margin: 1rem 0; font-size: 0.88rem; font-variant-numeric: tabular-nums; }
li { margin: 0 0 0.2rem; }
.signature { margin-top: 2.4rem; padding-top: 0.3rem; border-top: 1px solid var(--input); color: var(--muted-foreground); font-size: 0.82rem; }
@media print { footer { display: none; } }
