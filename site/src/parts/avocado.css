.avocado { flex: none; width: var(--avocado-size, 1.4rem); height: auto; }
.flesh { fill: #e3e57d; stroke: #3f6b21; stroke-width: 3; transition: fill 0.3s, stroke 0.3s; }
.stone { fill: #8a4b23; transition: fill 0.3s; }
.shine { fill: none; stroke: #fff8; stroke-width: 1.6; stroke-linecap: round; }

[data-ripeness="fair"] .flesh { fill: #d7ebb4; stroke: #79a648; }
[data-ripeness="fair"] .stone { fill: #bb9163; }
[data-ripeness="weak"] .flesh { fill: #f6ece4; stroke: var(--weak); }
[data-ripeness="weak"] .stone { fill: #dcc3ab; }
[data-ripeness="unknown"] .flesh { fill: none; stroke: var(--border); }
[data-ripeness="unknown"] .stone { fill: var(--border); }
[data-ripeness="unknown"] .shine { display: none; }
