.trend { display: flex; flex: 1; flex-direction: column; margin: 0; padding: 1.2rem 2.8rem 0 2.3rem; }
svg { display: block; width: 100%; height: 17rem; flex: 1 0 auto; overflow: visible; }
text { fill: var(--muted-foreground); font-size: 12px; }
.percent { text-anchor: end; }
.day { text-anchor: middle; }
.grid { stroke: var(--border); }
.today { stroke: var(--input); }

.average, .key-average { --tone: var(--mature); }
.weakest, .key-weakest { --tone: var(--weak); }
.limit rect { fill: var(--tone); opacity: 0.08; }
.limit line { stroke: var(--tone); }
.limit text { fill: var(--tone); font-weight: 650; }
.series { stroke: var(--tone); stroke-width: 1.5; stroke-linecap: round; }
.series.average { stroke-width: 3; }
.forecast .series { stroke-dasharray: 2 7; }
.forecast .weakest { stroke-width: 2; }

.fruit { fill: var(--mature); stroke: var(--card); opacity: 0.85; }
.fruit[data-ripeness="fair"] { fill: var(--fair); }
.fruit[data-ripeness="weak"] { fill: var(--weak); }
.mean { fill: var(--card); stroke: var(--mature); stroke-width: 3; }
.reading { fill: var(--foreground); stroke: var(--card); stroke-width: 3; paint-order: stroke; font-weight: 650; text-anchor: end; }

figcaption { display: flex; flex-wrap: wrap; gap: 0.2rem 1.1rem; margin-top: 2.2rem; color: var(--muted-foreground); font-size: 0.82rem; }
figcaption span::before { content: ""; display: inline-block; width: 1.2rem; margin-right: 0.4rem; border-top: 3px solid var(--tone, currentColor); vertical-align: middle; }
figcaption .key-forecast::before { border-top-style: dotted; }
