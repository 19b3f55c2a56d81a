.prospects { background: color-mix(in oklab, var(--stage) 13%, var(--card)); }
.prospects p { line-height: 1.55; }
.visit { font-size: 1.05rem; font-weight: 650; }
