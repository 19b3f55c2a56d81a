h2 { overflow-wrap: anywhere; }
dl { display: block; }
dl > div { display: flex; justify-content: space-between; align-items: baseline; padding: 0.5rem 0; border-top: 1px solid var(--border); }
dd { margin: 0; font-size: 1.3rem; font-weight: 650; font-variant-numeric: tabular-nums; }
