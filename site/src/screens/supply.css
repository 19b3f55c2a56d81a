select { width: auto; max-width: 100%; }
.details { display: flex; flex-wrap: wrap; gap: 1rem; align-items: start; }
.details > :global(.panel) { flex: 1 1 18rem; }
.details > :global(.by-week) { flex: 2 1 28rem; }
.list { margin-top: 0.6rem; }

@media (max-width: 30rem) {
  .by-week :global(:is(th, td)) { min-width: 0; padding-inline: 0.25rem; font-size: 0.82rem; }
}
