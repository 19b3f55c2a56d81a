.spread { display: block; width: 100%; max-width: 19rem; height: auto; }
.track { fill: var(--muted); }
line { stroke: var(--muted-foreground); stroke-width: 1; }
text { fill: var(--muted-foreground); font-size: 10px; }
circle { fill: var(--mature); stroke: var(--card); stroke-width: 1; }
circle[data-ripeness="fair"] { fill: var(--fair); }
circle[data-ripeness="weak"] { fill: var(--weak); }
