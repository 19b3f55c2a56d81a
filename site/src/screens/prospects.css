.prospects { background: color-mix(in oklab, var(--stage) 13%, var(--card)); }
.prospects p { line-height: 1.55; }
.prospects > .visit { display: grid; justify-items: start; gap: 0.3rem; margin-top: auto; }
.visit strong { font-size: 1.15rem; }
.visit p { margin: 0 0 0.3rem; }
