.picking-list { width: min(50rem, 100% - 1.5rem); }
h2 { font-family: var(--font-heading); font-size: 1.6rem; }
.picking-list :global(td) { white-space: normal; overflow-wrap: anywhere; }
/* A badge is pulled back to line up with its column, which would put this one over the name. */
.picking-list :global(td .pick-first) { margin-inline: 0; }
.total { color: var(--foreground); font-size: 1.1rem; font-weight: 650; text-align: end; }
@media print { footer { display: none; } }
