section.panel.prospects {
  --panel: color-mix(in oklab, var(--stage) 20%, var(--card));
  flex-flow: row wrap;
  gap: 1rem 3rem;
  align-items: center;
  border-color: transparent;
}

.prospects p { margin: 0.3rem 0 0; max-width: 40rem; line-height: 1.5; }
.standing { flex: 1 1 24rem; }
.visit { display: flex; flex-wrap: wrap; gap: 0.6rem 1.2rem; align-items: center; }
.visit strong { font-size: 1.1rem; }
.visit > :global(button) { background: var(--card); }
